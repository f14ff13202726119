/* Six figures in a row would leave no room for a large amount. */
@media (width >= 48rem) {
  .stats { grid-template-columns: repeat(3, minmax(0, 1fr)) }
}
