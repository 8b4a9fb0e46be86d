.shifts { display: grid; gap: 0.5rem }
.shift {
  display: grid;
  grid-template-columns: 1fr auto;
  gap: 0.1rem;
  padding: 0.6rem 0.8rem;
  border: 1px solid var(--border);
  border-radius: 0.5rem;
  text-align: start;
}
.shift:hover { border-color: var(--primary); background: var(--selected) }
.shift span { grid-column: 1 / -1 }
.shift span, .shift small { color: var(--muted-foreground) }
