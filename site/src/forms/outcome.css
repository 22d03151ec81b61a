.problem { margin: 0; color: var(--red-ink); font-weight: 700 }
