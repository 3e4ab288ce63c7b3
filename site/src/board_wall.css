.legend { display: flex; flex-wrap: wrap; gap: 0.25rem 1rem; margin: 0.625rem 0 0; padding: 0; color: var(--muted-foreground); font-size: 0.8125rem }
.legend li { display: flex; align-items: center; gap: 0.375rem }
.legend .tile { width: 1.25rem; height: 0.875rem; padding: 0; border-radius: 0.1875rem; box-shadow: 0 0 0 1px var(--border); cursor: default }
