.card { --gap: 0.5rem }
.picker { display: grid; grid-template-columns: minmax(0, 1fr) auto; gap: 0.5rem; align-items: start }
.picker :global(input) { width: 100% }
