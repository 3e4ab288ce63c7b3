.heading, .toolbar { display: flex; flex-wrap: wrap; justify-content: space-between; gap: 0.75rem 1.25rem }
.heading { align-items: center }
.toolbar { align-items: end }
.toolbar > :global([role=tablist]) { flex: 1 1 16rem; min-width: 0 }
.when { display: grid; grid-template-columns: minmax(0, 1.2fr) repeat(2, minmax(0, 1fr)); gap: 0.5rem; width: min(100%, 24rem) }
.when input { min-width: 0; width: 100%; padding-inline: 0.5rem 0.25rem }
.heading > hgroup { flex-grow: 1 }
