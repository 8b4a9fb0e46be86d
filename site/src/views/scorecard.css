.scorecard {
  display: grid;
  grid-template-columns: repeat(4, auto);
  justify-content: space-between;
  gap: 0.5rem;
  margin: 0;
  padding-block: 0.55rem;
}
dt {
  display: flex;
  white-space: nowrap;
  align-items: center;
  gap: 0.3rem;
  font-size: 0.78rem;
  font-weight: 600;
  color: var(--muted-foreground);
}
dt :global(svg) { color: var(--success) }
dd { margin: 0; font-variant-numeric: tabular-nums }
small { font-size: 0.72rem; color: var(--muted-foreground); white-space: nowrap }
.missed strong, .missed :global(svg) { color: var(--destructive) }

.report {
  display: flex;
  flex-wrap: wrap;
  align-items: center;
  gap: 0.5rem;
  padding: 0.8rem 1rem;
  background: var(--warning-soft);
}
.report.pending { background: var(--muted) }
.report.passed { background: var(--success-soft) }
.report > div { flex: 1 1 18rem }
h2 { margin: 0; font-size: 1.1rem }
p { margin: 0 }

@media (max-width: 79rem) {
  small { display: block }
}

@media (max-width: 40rem) {
  .scorecard { grid-template-columns: 1fr 1fr }
  .pending .primary { flex-basis: 100% }
}
