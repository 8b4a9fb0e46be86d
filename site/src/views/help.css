strong { color: var(--control) }
h2:focus { outline: none }
