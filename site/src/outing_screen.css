.stops { margin-block: 0 }
.stops li { align-items: baseline; padding-inline: 0.75rem }
.stops li[aria-current] { background: var(--muted); box-shadow: inset 3px 0 var(--primary) }
.stops time { font-variant-numeric: tabular-nums; white-space: nowrap }
.stops a, .stops small { white-space: normal; overflow-wrap: anywhere }
.closure strong { display: block }
