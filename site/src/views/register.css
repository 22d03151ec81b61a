p, h2 { margin: 0 }

.register {
  display: grid;
  grid-template-columns: minmax(0, 1fr);
  gap: 1rem;
  padding: 2rem 2.2rem 1.5rem 1.6rem;
}

/* It stays in sight beside the minutes, so that a pin's effect can be seen. */
@media screen and (min-width: 66.01rem) {
  .register {
    position: sticky;
    top: 0;
    max-height: 100dvh;
    overflow-y: auto;
    scrollbar-width: thin;
  }
}

header { text-align: center }
h2 { margin-top: 0.3rem; font-size: 1.6rem; font-weight: 400 }

.agreed { margin-top: 0.2rem; font-weight: 700 }

.reading {
  --row-background: transparent;
  overflow: visible;
  border: 0;
  border-radius: 0;
  background: none;
  box-shadow: none;
}

.reading :global(table) { width: 100%; min-width: 0; table-layout: fixed; font-size: 1rem }

.reading :global(th) {
  padding-inline: 0;
  border-bottom: 2px solid #c4645f;
  background: none;
  font-weight: 400;
}

.reading :global(th:first-child) { width: 60% }

.reading :global(td) {
  padding: 0.5rem 0;
  border-color: var(--rule);
  background: none;
  white-space: normal;
}

small { color: var(--faded); font-size: 0.85rem }

.person {
  display: grid;
  position: relative;
  padding: 0 0.7rem;
  border-left: 6px solid var(--ink);
  line-height: 1.25;
  overflow-wrap: anywhere;
  text-align: left;
}

.name {
  position: static;
  display: block;
  font-size: 1.05rem;
  font-weight: 700;
  text-align: left;
  white-space: normal;
  cursor: pointer;
}

.name:hover { color: var(--ink) }
.name :global(svg) { margin-left: 0.45rem; color: var(--faded); font-size: 0.7rem }

/* The whole entry can be pressed, and not just the name. */
.name::after { content: ""; position: absolute; inset: 0 }

.load { display: grid; grid-template-columns: 1fr auto; gap: 0.15rem 0.5rem; align-items: baseline }
.numbers { text-align: left }

.letter { grid-column: 1 / -1; justify-self: end }
.letter:not(.due) { color: var(--faded) }

meter {
  grid-column: 1 / -1;
  width: 100%;
  height: 0.5rem;
  border-radius: 0;
  background: var(--paper-dark);
}

meter::-webkit-meter-bar {
  height: 0.5rem;
  border: 0;
  border-radius: 0;
  background: var(--paper-dark);
}

meter::-webkit-meter-optimum-value { border-radius: 0; background: var(--ink) }
meter::-moz-meter-bar { border-radius: 0; background: var(--ink) }

.add { justify-self: center }
.aside { color: var(--faded); font-size: 0.95rem; text-align: center }

.balance { display: grid; gap: 0.6rem; justify-items: center; text-align: center }
.verdict { font-style: italic }
.unchecked { color: var(--red-ink) }

/* Where the pages are stacked, the button follows her down to the item that she has pinned. */
@media (max-width: 66rem) {
  .register { padding: 1.4rem 1rem }
  .awaiting .reshare { position: fixed; bottom: 1rem; z-index: 3; box-shadow: 0 4px 14px #0008 }
}

@media print {
  .register { padding-bottom: 0 }
  .name :global(svg) { display: none }
  meter { print-color-adjust: exact }
}
