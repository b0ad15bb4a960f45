figure { margin: 0.5rem 0 1.25rem }
.map { display: block; width: 100%; height: auto }

text { font-size: 11px; text-anchor: middle; dominant-baseline: central; fill: var(--foreground) }
.axis { fill: var(--muted-foreground) }
.month { font-size: 12px; cursor: pointer }
.month.current { font-weight: 700; fill: var(--primary-text) }

.cell { cursor: pointer }
.cell rect { fill: var(--vestment, transparent); fill-opacity: 0.45 }
.cell.faint rect { fill-opacity: 0.14 }
.cell.faint text { fill: var(--muted-foreground) }
.cell.strong rect { fill-opacity: 1 }
.cell.strong text { font-weight: 700; fill: white }
.cell.strong:is([data-color="white"], [data-color="rose"]) text { fill: #2b2106 }
.cell.parish rect, .cell:hover rect { stroke: var(--foreground); stroke-width: 2 }
.cell circle { fill: var(--foreground); stroke: var(--background); stroke-width: 1.5 }

marker path { fill: var(--moved) }

.arrow {
  fill: none;
  stroke: var(--moved);
  stroke-width: 2;
  stroke-linecap: round;
  marker-end: url(#arrowhead);
  filter: drop-shadow(0 0 1px var(--background)) drop-shadow(0 0 1px var(--background));
  pointer-events: none;
}

figcaption { display: flex; flex-wrap: wrap; justify-content: center; gap: 0.2rem 1.1rem; margin-top: 0.75rem }
figcaption span { display: flex; align-items: center; gap: 0.35rem }

.key { width: 0.8rem; height: 0.8rem; border-radius: 3px; background: #3f9160 }
.key.middling { opacity: 0.45 }
.key.faint { opacity: 0.18 }
.key.ring { background: none; border: 2px solid var(--foreground) }
.key.dot { width: 0.4rem; height: 0.4rem; background: var(--foreground) }
.key.line { width: 1.2rem; height: 2px; background: var(--moved) }

/* On a phone the map is only a picture of the year, since its numbers would be too small to read. */
@media (max-width: 40rem) {
  .cell text, .axis:not(.month) { display: none }
  .month { font-size: 19px }
}
