.timeline { overflow-x: auto }
.lane { display: grid; grid-template-columns: clamp(8.5rem, 20vw, 14rem) minmax(0, 1fr); min-width: 38rem; border-bottom: 1px solid var(--border) }
.name { position: sticky; left: 0; z-index: 2; display: flex; justify-content: start; align-items: center; gap: 0.375rem; padding-inline-end: 0.5rem; border-radius: 0; background: var(--background) }
.name span:not(.badge), .bar span { overflow: hidden; text-overflow: ellipsis; white-space: nowrap }
.chosen .name { font-weight: 600 }

.hours { display: flex; color: var(--muted-foreground); font-size: 0.75rem }
.hours span { flex: 1; padding-block-end: 0.25rem }

.track { position: relative; height: 2.25rem; background-image: linear-gradient(to right, var(--border) 1px, transparent 1px) }
.track.closed { background-color: #ef44441f }
.bar { position: absolute; z-index: 1; top: 0.3125rem; height: 1.625rem; padding: 0; border-radius: 0.3125rem; font-size: 0.75rem; print-color-adjust: exact }
.bar span { justify-self: start; max-width: calc(100% - 0.5rem); margin-inline: 0.25rem; padding-inline: 0.125rem }

/* This is the slot that the wall is showing. */
.wanted { position: absolute; inset-block: 0 -1px; border-inline: 2px solid #8b5cf6; background: #8b5cf612; pointer-events: none }
.chosen .wanted { border-block: 2px solid #8b5cf6; background: #8b5cf630 }
