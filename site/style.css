@import "stet/look";

@palette { color: #8b2fc9 }

:root { --gold: #f5bd4f; --on-gold: #3d2800 }

.sign-in { width: 100%; max-width: 24rem; margin-inline: auto }
.signed-out { visibility: hidden }
.sign-in-again { width: 26rem; border: 0; background: none; box-shadow: none }
.sign-in-again[open] { display: grid; gap: 1rem }
.sign-in-again > .row { order: -1 }
.sign-in-again::backdrop { background: var(--background) }

/* A main column with a narrower one beside it, which goes underneath on a small screen. */
.with-aside { display: grid; gap: 2rem; grid-template-columns: minmax(0, 1fr); align-items: start }
@media (min-width: 60rem) {
  .with-aside { grid-template-columns: minmax(0, 1fr) 22rem }
  .with-aside.aside-first { grid-template-columns: 18rem minmax(0, 1fr) }
}

.weights { display: grid; gap: 1rem; grid-template-columns: repeat(auto-fit, minmax(6rem, 1fr)) }

.spread { justify-content: space-between }
.bottom > button { align-self: end }
.tight { gap: 0.5rem }
.roomy { gap: 1.75rem }

.stage { background: linear-gradient(100deg, #1d0b3a, #43177a 60%, #7a1a6e) }

.verdict { position: relative; padding: 1.5rem; border-radius: calc(var(--radius) * 1.5) }
.verdict button { background: var(--gold); color: var(--on-gold); font-weight: 600 }
@media screen {
  .verdict { --muted-foreground: #dccdf0; --border: #ffffff33 }
}

/* This is there for a moment after every choice, so it fades in, and it moves nothing. */
.out-of-date {
  position: absolute;
  top: -0.75rem;
  left: 1.5rem;
  padding: 0 0.625rem;
  border-radius: var(--radius);
  background: var(--gold);
  color: var(--on-gold);
  line-height: 1.5rem;
  animation: fade-in 0.4s ease-in;
}
@keyframes fade-in { from, 50% { opacity: 0 } }

.shell > header nav a[aria-current] { background: rgb(255 255 255 / 0.14) }
.shell > header nav a[aria-current] svg { color: var(--gold) }
.shell > header nav a:not([aria-current]) { color: #dccdf0 }
.shell > main > * + * { margin-top: 2rem }
.columns { align-items: start }

/* On a tablet, the top bar has no room for both the name and the sections. */
@media (40rem <= width < 60rem) {
  .brand > span { display: none }
}

/* A radio button or a checkbox that's drawn as a tile. */
.choices { display: grid; gap: 0.5rem; grid-template-columns: repeat(auto-fit, minmax(9.25rem, 1fr)) }
.choice { padding: 0.625rem 0.75rem; border: 1px solid var(--border); border-radius: var(--radius); cursor: pointer }
.choice:has(:checked) { border-color: var(--primary); background: var(--selected) }

/* Steps that follow one another, joined by a line. */
.timeline { margin: 0; padding: 0; list-style: none }
.timeline > li {
  position: relative;
  display: grid;
  grid-template-columns: minmax(0, 1fr);
  gap: 0.375rem;
  margin: 0 0 0 0.3rem;
  padding: 0 0 1.5rem 1.25rem;
  border-left: 2px solid var(--border);
}
.timeline > li:last-child { padding-bottom: 0; border-color: transparent }
.timeline > li::before {
  content: "";
  position: absolute;
  top: 0.3rem;
  left: calc(-0.375rem - 1px);
  width: 0.75rem;
  height: 0.75rem;
  border: 2px solid var(--primary);
  border-radius: 50%;
  background: var(--background);
  box-shadow: 0 0 0 0.35rem var(--background);
}
.timeline > li > * { margin: 0 }
.timeline .status { vertical-align: top }
.note { white-space: pre-line; overflow-wrap: anywhere }
