.bulletin {
  display: flex;
  align-items: center;
  gap: 0.8rem;
  padding: 0.55rem 1rem;
  --tone: var(--warning);
  --tint: var(--warning-soft);
}
.blower_failed, .cloudy, .cloudier, .over_limit {
  --tone: var(--destructive);
  --tint: var(--destructive-soft);
}
.storm_passed, .blower_mended, .of_age, .within_limit {
  --tone: var(--success);
  --tint: var(--success-soft);
}
.breaking { background: var(--tint) }
.bulletin :global(svg) { flex: none; width: 1.4rem; height: 1.4rem; color: var(--tone) }
p { margin: 0 }
time { margin-left: 0.5rem; font-size: 0.75rem; color: var(--muted-foreground) }
span { display: block }
