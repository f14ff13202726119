.welcome {
  display: grid;
  grid-template-columns: repeat(auto-fit, min(26rem, 100%));
  place-content: center;
  align-items: center;
  gap: 2rem 4rem;
  min-height: 100dvh;
  padding: 1.5rem;
}
.pitch { display: grid; gap: 1rem; color: white }
.pitch h1 { margin: 0; font-size: clamp(2rem, 5vw, 3.25rem); line-height: 1.05 }
.pitch p { margin: 0; color: #dccdf0; font-size: 1.125rem }
.mark { width: 3rem; height: 3rem; color: var(--gold) }
