.sides {
  display: grid;
  grid-template-columns: repeat(auto-fit, minmax(15rem, 1fr));
  gap: 1rem 2rem;
  margin-top: 0.75rem;
}
.sides > div { display: grid; grid-template-rows: auto auto 1fr; gap: 0.5rem }
p, h3 { margin: 0 }
.bar { display: flex; height: 1.4rem; overflow: hidden; border-radius: 0.3rem }
dl { display: flex; flex-direction: column; gap: 0.3rem; margin: 0 }
dl > div { display: flex; align-items: baseline; justify-content: space-between }
dt { color: inherit }
dd { margin: 0; font-variant-numeric: tabular-nums }
.swatch {
  display: inline-block;
  width: 0.7rem;
  height: 0.7rem;
  margin-right: 0.5rem;
  border-radius: 0.2rem;
}
.total {
  margin-top: auto;
  padding-top: 0.3rem;
  border-top: 1px solid var(--input);
  font-weight: 700;
}
