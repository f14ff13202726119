@import "stet/look";

@palette { color: #8b2fc9 }

.sign-in { width: 100%; max-width: 24rem; margin-inline: auto }
.signed-out { visibility: hidden }
.sign-in-again { width: 26rem; border: 0; background: none; box-shadow: none }
.sign-in-again[open] { display: grid; gap: 1rem }
.sign-in-again > .row { order: -1 }
.sign-in-again::backdrop { background: var(--background) }
fieldset[name=code] { display: contents }

/* A main column with a narrower one beside it, which goes underneath on a small screen. */
.with-aside { display: grid; gap: 2rem; grid-template-columns: minmax(0, 1fr); align-items: start }
@media (min-width: 60rem) {
  .with-aside { grid-template-columns: minmax(0, 1fr) 22rem }
}

.weights { display: grid; gap: 1rem; grid-template-columns: repeat(auto-fit, minmax(6rem, 1fr)) }

.spread { justify-content: space-between }

/* The top bar is lit like a stage. */
.shell > header { background: linear-gradient(100deg, #1d0b3a, #43177a 60%, #7a1a6e) }
.shell > header nav a[aria-current] { background: rgb(255 255 255 / 0.14) }
.shell > header nav a[aria-current] svg { color: #f5bd4f }
.shell > main { gap: 2rem }
