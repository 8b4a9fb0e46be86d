.strip { display: grid; grid-template-columns: var(--strip-columns) }
p { display: grid; align-content: center; margin: 0; line-height: 1.2; white-space: nowrap }
p span { font-size: 0.78rem; font-weight: 600; color: var(--muted-foreground) }
strong { font-size: 1.1rem; font-variant-numeric: tabular-nums }
small { font-size: 0.72rem; color: var(--muted-foreground) }
.bad strong, .bad small { color: var(--destructive) }

.plot {
  position: relative;
  height: clamp(3.3rem, (100vh - 20.5rem) / 8, 5.5rem);
  cursor: crosshair;
  touch-action: pan-y;
}
svg { display: block; width: 100%; height: 100%; overflow: visible; background: var(--muted) }
svg :global(path) { vector-effect: non-scaling-stroke }
.good { fill: var(--success-mark); opacity: 0.15 }
.week { stroke: var(--border) }
.future { fill: var(--card); opacity: 0.5 }
.cursor { stroke: var(--muted-foreground) }
.tick {
  position: absolute;
  left: 100%;
  padding-left: 0.25rem;
  translate: 0 -50%;
  font-size: 0.65rem;
  color: var(--muted-foreground);
}
