.week { display: grid; grid-template-columns: auto repeat(7, minmax(0, 3.5rem)) auto; gap: 0.125rem; align-items: center }
.weekday { display: grid; justify-content: center; justify-items: center; gap: 0; padding: 0.375rem 0; border-radius: var(--radius); font-size: 0.75rem; line-height: 1.25; white-space: nowrap }
.weekday strong { font-size: 1.0625rem }
.weekday small { min-height: 1lh; color: var(--primary-text); font-size: 0.6875rem }
.weekday.past { color: var(--muted-foreground) }
.weekday:hover { background: var(--muted) }
.weekday[aria-pressed=true] { background: var(--primary); color: var(--primary-foreground) }
.weekday[aria-pressed=true] small { color: inherit }
