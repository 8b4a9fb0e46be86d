.caption {
  display: grid;
  grid-template-columns: var(--strip-columns);
  margin: 0.2rem 0 0;
  padding-top: 0.4rem;
  border-top: 1px solid var(--border);
  font-size: 0.75rem;
}
.caption span { color: var(--muted-foreground) }

/* A dot is a line with no length, so that it stays round in a stretched chart. */
.result { stroke: var(--primary-text); stroke-width: 7; stroke-linecap: round }
.result.over { stroke: var(--destructive) }
.ring { stroke: var(--replay); stroke-width: 9; stroke-linecap: round }
.hole { stroke: var(--card); stroke-width: 5.5; stroke-linecap: round }
.awaited { stroke: var(--input); stroke-width: 3 }
