@import "stet/look";

/* Glacier blue. Amber is kept for ground that ice can reach, and red for what's closed or refused. */
@palette { color: #0b6fa4; gray: cool }

.field-row { display: grid; grid-template-columns: repeat(auto-fit, minmax(8rem, 1fr)); gap: 0.75rem; align-items: start }

.doorway {
  display: grid;
  align-content: center;
  min-height: 100dvh;
  background: linear-gradient(color-mix(in oklab, var(--primary) 28%, var(--background)), var(--background) 75%);
}
.sign-in { width: 100%; max-width: 25rem; margin-inline: auto }
.sign-in .logo { width: 2.5rem; height: 2.5rem; color: var(--primary-text) }
.signed-out { visibility: hidden }
.sign-in-again { width: 26rem; border: 0; background: none; box-shadow: none }
.sign-in-again[open] { display: grid; gap: 1rem }
.sign-in-again > .row { order: -1 }
.sign-in-again::backdrop { background: var(--background) }
