p, h2, h3 { margin: 0 }

.title {
  position: relative;
  align-self: center;
  padding: 2rem 2.8rem 1rem;
  text-align: center;
  overflow-wrap: anywhere;
}

.title h2 { margin: 0.2rem 0; font-size: clamp(1.5rem, 4.4cqw, 2.2rem); font-weight: 400 }
.title .amend { top: 3.7rem }
.occasion { font-style: italic }

.lines, .running-head { display: contents }
.line { display: grid; grid-template-columns: 11rem minmax(0, 1fr) auto; padding-right: 1.5rem }
.margin { padding: 0.8rem 0.7rem 0.8rem 1rem; border-right: 3px double #c4645f; text-align: right }
.body { position: relative; padding: 0.8rem 1rem 0.9rem 1.1rem; overflow-wrap: anywhere }

.heads {
  position: sticky;
  top: 0;
  z-index: 2;
  background: var(--gutter) var(--paper);
  box-shadow: inset 0 -2px #c4645f;
}

.heads > p { align-content: end; padding-block: 0.4rem }

/* The ruled line is a shadow, since a border would cut the ribbons. */
.minute, .pause { box-shadow: inset 0 -1px var(--rule) }
.minute h3 { padding-right: 1.6rem; font-size: 1.15rem; font-weight: 700; letter-spacing: 0 }
.amend { position: absolute; top: 0.6rem; right: 0.5rem; color: var(--faded) }
.amend :global(svg) { width: 0.85rem; height: 0.85rem }
.minute-number { margin-right: 0.3rem; color: var(--red-ink); font-weight: 400 }
.measure { display: flex; flex-wrap: wrap; column-gap: 0.9rem; align-items: center }
.particulars { color: var(--faded); font-size: 0.9rem }
.summary { margin-top: 0.25rem; line-height: 1.4; white-space: pre-line }

.notes {
  margin-top: 0.25rem;
  color: var(--faded);
  font-size: 0.95rem;
  font-style: italic;
  line-height: 1.35;
}

.comment {
  margin-top: 0.45rem;
  padding-left: 0.6rem;
  border-left: 2px solid;
  color: var(--red-ink);
  font-style: italic;
  line-height: 1.35;
  white-space: pre-line;
}

.comment b { font-style: normal }

.pause > div { padding-block: 0.35rem }
.close { flex: 1; min-height: 8rem }
.close p { margin-bottom: 0.8rem; font-style: italic }

/* On a narrow page, the checker's name goes above the item. */
@container minutes (max-width: 38rem) {
  .line { grid-template-columns: minmax(0, 1fr) auto; padding: 0 0.4rem 0 0.6rem }
  .margin, .body { grid-column: 1; padding-inline: 0.7rem 0.4rem; border-left: 3px double #c4645f }
  .margin { padding-bottom: 0; border-right: 0; text-align: left }
  .minute .amend { top: 0; right: 0 }
  .minute .body { padding-top: 0.3rem }
  .line:not(.minute) .margin { display: none }
  .line:not(.minute) .body { grid-row: 1 / span 2 }
}

@media print {
  .line { break-inside: avoid }
  .heads { position: static }

  /* A browser repeats a table's header on each sheet, and makes room for it. */
  .lines { display: table; width: 100%; table-layout: fixed }
  .running-head { display: table-header-group; break-inside: avoid }
}
