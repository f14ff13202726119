.cost-bar, .legend { display: flex; margin: 0; padding: 0; list-style: none }

.cost-bar { height: 3.75rem; overflow: hidden; border-radius: var(--radius); print-color-adjust: exact }
.cost-bar li {
  container-type: inline-size;
  display: grid;
  flex-basis: 0;
  place-items: center;
  margin: 0;
  box-shadow: inset -1px 0 var(--background);
  font-size: 0.75rem;
  font-weight: 600;
  line-height: 1.2;
}
.cost-bar li:focus-visible { outline: 2px solid currentColor; outline-offset: -4px }
.cost-bar span { max-inline-size: 92%; overflow: hidden; text-overflow: ellipsis; white-space: nowrap }

/* A name is turned on its side in a narrow piece, and left to the tooltip in a sliver. */
@container (max-width: 2.5rem) {
  .cost-bar span { writing-mode: vertical-rl; rotate: 180deg; font-size: 0.6875rem }
}
@container (max-width: 0.75rem) {
  .cost-bar span { color: transparent }
}

.legend { flex-wrap: wrap; gap: 0.25rem 1rem; color: var(--muted-foreground); font-size: 0.8125rem }
.legend li { display: flex; align-items: center; gap: 0.375rem; margin: 0 }
.legend i { width: 0.75rem; height: 0.75rem; border-radius: 3px }

.tone-firm { background: #6d35b8; color: white }
.tone-wavering { background: var(--gold); color: var(--on-gold) }
.tone-over { background: repeating-linear-gradient(135deg, #d42a4c 0 5px, #b01c3b 5px 10px); color: white }
