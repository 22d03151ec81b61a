p { margin: 0 }

.alert {
  display: flex;
  flex-wrap: wrap;
  gap: 0.5rem 1rem;
  align-items: center;
  margin-bottom: 1rem;
  background: var(--paper);
  color: var(--red-ink);
}

@media print {
  button { display: none }
}
