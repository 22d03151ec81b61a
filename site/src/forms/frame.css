.frame { width: 34rem; background: var(--paper) }

h2 {
  margin: 0;
  padding-bottom: 0.5rem;
  border-bottom: 3px double #c4645f;
  font-size: 1.45rem;
  font-weight: 400;
}

.problem { margin: 0; color: var(--red-ink); font-weight: 700 }
.other { margin-right: auto }
