.bench {
  display: flex;
  flex-wrap: wrap;
  align-items: center;
  justify-content: center;
  gap: 1rem 1.5rem;
  margin-bottom: 1rem;
}
.notes { display: grid; flex: 1 1 18rem; justify-items: start; gap: 0.5rem }
p { margin: 0 }
.results { --background: var(--card); max-height: 22rem }
