.signature {
  display: block;
  padding-right: 0.15em;
  color: var(--ink);
  font-size: 1.25rem;
  font-style: italic;
  line-height: 1.2;
  overflow-wrap: anywhere;
  rotate: -2.5deg;
}

.stamp {
  display: inline-block;
  width: min-content;
  padding: 0.25rem 0.5rem;
  border: 4px double;
  color: var(--red-ink);
  font-size: 0.8rem;
  font-weight: 700;
  letter-spacing: 0.12em;
  line-height: 1.25;
  text-align: center;
  text-transform: uppercase;
  rotate: -6deg;
}

/* A name is written in afresh when an item changes hands. */
@media screen and (prefers-reduced-motion: no-preference) {
  .signature { animation: write 0.6s ease-out }
}

@keyframes write {
  from { clip-path: inset(0 100% 0 0) }
  to { clip-path: inset(0) }
}
