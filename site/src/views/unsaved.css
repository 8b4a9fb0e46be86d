.unsaved { display: flex; flex-basis: 100%; flex-wrap: wrap; align-items: center; gap: 0.4rem 0.5rem }
p { flex: 1 1 20rem; margin: 0 }
