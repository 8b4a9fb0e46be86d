.mentor { display: flex; align-items: baseline; gap: 1rem; padding-block: 0.6rem }
h2 { margin: 0; font-size: 1em; color: var(--primary-text) }
ul { display: grid; flex: 1; gap: 0.4rem; margin: 0; padding: 0 }
li {
  display: flex;
  flex-wrap: wrap;
  align-items: center;
  gap: 0.3rem 1rem;
  min-height: 1.8rem;
  margin: 0;
}
li span { flex: 1 1 14rem }
button { color: var(--control); border: 1px solid; background: none; font-weight: 600 }
