.message { width: 38rem; background: var(--paper) }

h2 { margin: 0; font-size: 1.45rem; font-weight: 400 }

pre {
  max-height: 55dvh;
  margin: 0.8rem 0;
  padding: 1rem 1.2rem;
  overflow: auto;
  border: 1px solid var(--rule);
  background: var(--paper-light);
  font: inherit;
  line-height: 1.35;
  white-space: pre-wrap;
  overflow-wrap: anywhere;
}

.message :global(.problem) { margin-bottom: 0.8rem }

footer { display: flex; flex-wrap: wrap; gap: 0.5rem; justify-content: end }

/* Printing the book while the covering note is open leaves the note out. */
@media print {
  .covering-note { display: none }
}
