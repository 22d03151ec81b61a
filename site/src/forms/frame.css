.frame { width: 34rem; background: var(--paper) }

h2 {
  margin: 0;
  padding-bottom: 0.5rem;
  border-bottom: 3px double #c4645f;
  font-size: 1.45rem;
  font-weight: 400;
}

.other { margin-right: auto }
