strong { color: var(--control) }
