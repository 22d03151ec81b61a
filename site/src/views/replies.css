p, h2, dl, dd { margin: 0 }

h2 {
  padding-bottom: 0.4rem;
  border-bottom: 2px solid #c4645f;
  font-size: 1.25rem;
  font-weight: 400;
  text-align: center;
  break-after: avoid;
}

dl { display: grid; grid-template-columns: auto minmax(0, 1fr); gap: 0 }
dt, dd { padding: 0.4rem 0; border-bottom: 1px solid var(--rule); line-height: 1.4rem }
dt { padding-right: 0.9rem }
dd { font-size: 0.95rem; overflow-wrap: anywhere }
i, small { color: var(--faded) }
small { font-size: 0.85rem; white-space: nowrap }
.queried p { color: var(--red-ink) }

/* Nothing is left below the last line, since that could be all there is on a sheet. */
@media print {
  dt:last-of-type, dd:last-of-type { padding-bottom: 0; border-bottom: 0 }
}
