.trends {
  --strip-columns: 7.2rem minmax(0, 1fr) 1.3rem;
  position: relative;
  display: grid;
  gap: 0.35rem;
}

#trend-keys {
  display: none;
  position: absolute;
  top: -0.7rem;
  left: 1rem;
  margin: 0;
  padding-inline: 0.4rem;
  font-size: 0.72rem;
  background: var(--card);
}
.trends:focus-visible > #trend-keys { display: block }

.timeline {
  display: grid;
  grid-template-columns: var(--strip-columns);
  font-size: 0.72rem;
  color: var(--muted-foreground);
}
.timeline p { display: grid; align-content: end; margin: 0; font-weight: 600; line-height: 1.2rem }
.lanes { position: relative; height: 3.6rem }
.lanes > span { position: absolute }
.date {
  padding-left: 0.2rem;
  border-left: 1px solid var(--input);
  line-height: 1rem;
  white-space: nowrap;
}

.upset {
  top: 1.2rem;
  display: grid;
  place-content: center;
  height: 1.1rem;
  border-radius: 0.25rem;
  color: #fff;
  background: #53708c;
}
.upset.failure { background: #c8372d }
.upset.forecast { opacity: 0.6 }

.change {
  width: 0.5rem;
  height: 0.5rem;
  translate: -50%;
  border-radius: 50%;
  background: var(--control);
}
.change.air { top: 2.4rem }
.change.return_flow { top: 2.8rem }
.change.removal { top: 3.2rem }

.line { fill: none; stroke: var(--primary-text); stroke-width: 1.75; stroke-linejoin: round }
.spell { fill: var(--destructive); opacity: 0.12 }
.origin { stroke: var(--replay) }
.replay { fill: none; stroke: var(--replay); stroke-width: 1.75; stroke-dasharray: 3 3 }

@media (max-width: 40rem) {
  .trends { --strip-columns: 6.5rem minmax(0, 1fr) 1.2rem; padding-inline: 0.6rem }
  .date { font-size: 0.6rem }
}
