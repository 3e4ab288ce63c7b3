.stop-fields { display: grid; gap: 0.75rem; margin: 0; padding: 0; list-style: none }
.stop-fields li { margin: 0; padding: 0.25rem 0.75rem 0.75rem; border: 1px solid var(--border); border-radius: var(--radius) }
.stop-fields .row { --gap: 0.375rem; min-height: 2.25rem }
.place-and-end { display: grid; grid-template-columns: minmax(0, 1fr) 8rem; gap: 0.75rem }
.place-and-end select { width: 100%; min-width: 0 }
.problems div { white-space: normal; overflow-wrap: anywhere }
