form { scroll-margin-block: 5rem }
form p, form h2 { margin-block: 0 }
form > .primary { width: 100% }
