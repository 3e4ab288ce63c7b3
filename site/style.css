@import "stet/look";

/* Glacier blue. Hatching is kept for ground that ice can reach, and red for what's closed or refused. */
@palette { color: #0b6fa4; gray: cool }

/* Amber ice is from a group that's booked, and violet ice is from the place that you've chosen. */
:root {
  --amber-hatch: repeating-linear-gradient(135deg, #f59e0b66 0 4px, transparent 4px 10px);
  --violet-hatch: repeating-linear-gradient(45deg, #8b5cf64d 0 4px, transparent 4px 10px);
}

.with-panel { display: grid; grid-template-columns: minmax(0, 1fr); gap: 1.25rem; align-items: start }
@media (width > 58rem) {
  .with-panel { grid-template-columns: minmax(0, 1fr) 22rem }
}
.group-fields { display: grid; grid-template-columns: minmax(0, 1fr) 5.5rem; gap: 0.75rem }
.banner { display: flex; align-items: center; gap: 0.75rem }
.banner > div { flex: 1; min-width: 0; overflow-wrap: anywhere }
.bookings small { white-space: normal }
.bookings time { white-space: nowrap }
.facts { display: grid; grid-template-columns: auto minmax(0, 1fr); gap: 0.75rem 1.25rem; margin: 0 }
.facts dt { color: var(--muted-foreground) }
.facts dd { margin: 0; overflow-wrap: anywhere }
.verdict { display: grid; gap: 0.25rem }
.verdict .alert, .verdict .list { margin-block: 0 }
.verdict small { white-space: normal }
.alternatives { --gap: 0.375rem }
.alternatives > span { flex-basis: 100% }
.invitation { max-width: none; margin-block-start: 2rem }
.notes { max-width: 45rem; white-space: pre-line; overflow-wrap: anywhere }
.field-row { display: grid; grid-template-columns: repeat(auto-fit, minmax(8rem, 1fr)); gap: 0.75rem; align-items: start }

.doorway {
  display: grid;
  align-content: center;
  min-height: 100dvh;
  padding: 8rem 1rem 4rem;
  background: url(./src/skyline.svg) top / 80rem 7rem repeat-x, linear-gradient(#27425c 7rem, #15263a);
}
.sign-in { width: 100%; max-width: 25rem; margin-inline: auto }
.sign-in .logo { width: 2.5rem; height: 2.5rem; color: var(--primary-text) }
.signed-out { visibility: hidden }
.sign-in-again { width: 26rem; border: 0; background: none; box-shadow: none }
.sign-in-again[open] { display: grid; gap: 1rem }
.sign-in-again > .row { order: -1 }
.sign-in-again::backdrop { background: var(--background) }

/* A place on the wall. The wall is dark in both themes, so these colors don't follow the theme. */
.tile {
  --paper: #f4faff;
  --amber: none;
  --violet: none;
  display: grid;
  align-content: center;
  justify-content: stretch;
  gap: 0;
  width: 100%;
  height: 100%;
  padding: 0.25rem;
  overflow: hidden;
  border: 0;
  border-radius: 0.5rem;
  background: var(--violet), var(--amber), var(--paper);
  color: #10263b;
  text-align: center;
  text-decoration: none;
  white-space: normal;
  cursor: pointer;
}
.tile:hover { filter: brightness(1.04); box-shadow: 0 0 0 2px #fff8 }
.tile:focus-visible { outline: 2px solid #fff; outline-offset: 4px }
/* The words lie on plain paper, since hatching makes them hard to read. */
.tile > * { justify-self: center; max-width: 100%; padding-inline: 0.25rem; border-radius: 0.1875rem; background: var(--paper) }
.tile strong, .tile small { display: -webkit-box; -webkit-box-orient: vertical; -webkit-line-clamp: 2; overflow: hidden; line-height: 1.2 }
.tile strong { font-size: 0.875rem; font-weight: 600 }
.tile small { padding-block-start: 0.125rem; color: inherit; font-size: 0.75rem; font-weight: 400 }
.tile svg { display: inline; width: 1em; height: 1em; margin-inline-end: 0.3em; vertical-align: -0.13em }
@media (width < 36rem) {
  .tile { padding: 0.125rem 0.25rem }
  .tile > * { padding-inline: 0.125rem }
  .tile strong { font-size: 0.75rem }
  .tile small { font-size: 0.6875rem }
}
.tile.over-group { --paper: #a9bacb }
.tile.exposed { --paper: #fff4d6; --amber: var(--amber-hatch) }
.tile.shaded { --violet: var(--violet-hatch) }
.tile.occupied { --paper: #0b72b5; color: #fff }
.tile.closed { --paper: #fde4e4; color: #8c1616 }
.tile.chosen { box-shadow: 0 0 0 4px #a78bfa }
.tile.blocking { box-shadow: 0 0 0 4px #f87171 }
