/* A snowy skyline, with rock below it. */
.wall {
  overflow-x: auto;
  padding: 3.75rem 0.5rem 1.5rem;
  border-radius: calc(var(--radius) * 1.5);
  background:
    url(./skyline.svg) top / 48rem 3.25rem repeat-x,
    linear-gradient(#27425c 3.25rem, #15263a);
  print-color-adjust: exact;
}
.face { position: relative; margin-inline: auto }
.face > svg { position: absolute; inset: 0; width: 100%; height: 100% }
.spot { position: absolute; padding-inline: clamp(5px, 1.5%, 10px) }

.face > svg path { fill: none; stroke: #8ba3ba; stroke-width: 2; vector-effect: non-scaling-stroke }
.face > svg path.exposed { stroke: #fbbf24; stroke-width: 4 }
.face > svg path.shaded { stroke: #c4b5fd; stroke-width: 4 }

/* Places with no links get a panel of their own, on flat gray, so they don't seem part of the rock. */
.apart { margin-block-start: 1rem; padding: 0.75rem 1rem 1rem; border-radius: calc(var(--radius) * 1.5); background: #4b5563; color: #fff; print-color-adjust: exact }
.apart p { margin: 0 0 0.75rem; font-size: 0.875rem }
.apart p strong { display: block }
.places { display: grid; grid-template-columns: repeat(auto-fill, minmax(9.5rem, 1fr)); gap: 0.75rem }
