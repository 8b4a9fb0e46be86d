.sliders {
  display: grid;
  grid-template-columns: repeat(auto-fit, minmax(9.5rem, 1fr));
  gap: 0.75rem 1.5rem;
  padding: 0.8rem 1rem;
}
.slider { display: grid; align-content: start; gap: 0.1rem }
p { display: flex; justify-content: space-between; margin: 0; font-weight: 600 }
strong { color: var(--control); font-variant-numeric: tabular-nums }
input { width: 100%; --primary: var(--control); --ring: var(--control) }
small { color: var(--muted-foreground); font-size: 0.75rem }

@media (max-width: 40rem) {
  .sliders { grid-template-columns: 1fr }
}
