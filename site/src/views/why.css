p { margin: 0 }
.summary { display: flex; flex-wrap: wrap; align-items: center; gap: 0.4rem 0.75rem }
select { width: auto }

article { margin-top: 0.5rem; border: 1px solid var(--border); border-radius: 0.5rem }
article.open { border-color: color-mix(in srgb, var(--replay) 45%, transparent) }
.cause {
  display: flex;
  align-items: center;
  gap: 0.5rem;
  width: 100%;
  padding: 0.5rem 0.75rem;
  text-align: start;
}
.cause strong { flex: 1 }
.cause small, time { color: var(--muted-foreground); white-space: nowrap }

ol { margin: 0 0.75rem 0 1.1rem; padding: 0; border-left: 2px solid var(--border) }
li {
  position: relative;
  display: flex;
  flex-wrap: wrap;
  margin: 0;
  padding: 0.15rem 0 0.15rem 0.9rem;
}
li::before {
  content: "";
  position: absolute;
  top: 0.55rem;
  left: -5px;
  width: 8px;
  height: 8px;
  border-radius: 50%;
  background: var(--input);
}
li:first-child::before { background: var(--replay) }
li span { flex: 1 1 16rem }
time { width: 6.5rem; font-variant-numeric: tabular-nums }

.alert { margin: 0.5rem 0.75rem 0 }
footer {
  display: flex;
  flex-wrap: wrap;
  align-items: center;
  gap: 0.5rem 1rem;
  padding: 0.6rem 0.75rem;
}
footer p { flex: 1 1 18rem }
.key { color: var(--replay) }
