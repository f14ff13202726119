.cards { display: grid; gap: 1rem; grid-template-columns: repeat(auto-fill, minmax(min(20rem, 100%), 1fr)) }
.card { display: grid; gap: 0.5rem; align-content: start; color: inherit; text-decoration: none }
.card:hover { border-color: var(--primary) }
.card p { font-size: 0.8125rem }
progress { width: 100%; margin-top: 0.5rem }
progress.over { --primary: var(--destructive); --ring: var(--destructive) }
