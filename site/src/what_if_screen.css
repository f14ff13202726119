.tally { display: none }
.faded > :global(:not(.verdict, [role=alert])) { opacity: 0.5; transition: opacity 0.2s 0.2s }
.four-weights { display: grid; gap: 0.5rem; grid-template-columns: repeat(4, minmax(0, 1fr)) }

/* With one column, the result is below all of the choices, and its offers can fill a screen.
   So its two counts stay at the top. In a grid, they couldn't leave their own row. */
@media screen and (width < 60rem) {
  .with-aside { display: flex; flex-direction: column; align-items: stretch; gap: 1.75rem }
  .tally {
    position: sticky;
    top: 3.25rem;  /* the top bar's height */
    z-index: 1;
    display: flex;
    flex-wrap: wrap;
    justify-content: space-between;
    gap: 0 1rem;
    margin: 0;
    padding: 0.5rem 0.75rem;
    border-radius: var(--radius);
    box-shadow: 0 0 0 1px #ffffff66;  /* to set it off from the result, which is dark too */
  }
  .tally div { display: flex; align-items: baseline; gap: 0.5rem }
  .tally dt { color: #dccdf0; font-weight: 400 }
  .tally dd { margin: 0; font-size: 1.125rem; font-weight: 700; font-variant-numeric: tabular-nums }
  .tally .out-of-date { top: calc(100% - 0.5rem); left: 0.75rem }
  .tally .out-of-date dd { font-size: inherit }

  /* The keyboard has to scroll a control clear of the tally and both bars. */
  header button, .with-aside :global(*) { scroll-margin-block: 7rem 4.5rem }

  /* Start over has its place kept, or the first tick would push the list down. */
  header { display: grid; grid-template-columns: minmax(0, 1fr) 7.5rem; align-items: start }
}
