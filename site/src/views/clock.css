.clock { display: flex; flex-wrap: wrap; align-items: center; gap: 0.4rem; margin-left: auto }
.time {
  display: grid;
  margin: 0 0.6rem 0 0;
  text-align: end;
  line-height: 1.25;
  font-variant-numeric: tabular-nums;
}
.time small { color: var(--muted-foreground) }
.play { min-width: 5.8rem }
select { width: auto }

@media (max-width: 40rem) {
  .clock { width: 100% }
  .time { display: flex; flex-basis: 100%; justify-content: space-between; margin: 0 }
  button { flex: 1; padding-inline: 0.4rem; white-space: nowrap }
}
