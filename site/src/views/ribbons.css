/* However many councillors there are, the ribbons take under half of the page. */
.lanes { --lane: min(2.1rem, 42cqw / var(--count)); display: flex; grid-column: -2 }

.lane {
  position: relative;
  display: flex;
  flex-direction: column;
  align-items: center;
  width: var(--lane);
}

.silk, .head {
  background:
    linear-gradient(90deg, #0003, #fff3 14%, #fff0 22%, #fff2 55%, #fff0 78%, #fff2 86%, #0004),
    var(--ink);
  print-color-adjust: exact;
}

.silk { width: calc(var(--lane) * 0.5); min-height: 2px }

/* A single minute out of a long item still has to show. */
.gap { min-height: 6px; border-left: 1px dotted var(--ink) }

.head {
  display: block;
  flex: 1 1 auto;
  width: calc(var(--lane) * 0.8);
  max-height: 6.5rem;
  padding: 0.45rem 0 0.7rem;
  overflow: hidden;
  clip-path: polygon(0 0, 100% 0, 100% calc(100% - 8px), 81% 100%, 19% 100%, 0 calc(100% - 8px));
  color: white;
  font-size: min(0.9rem, var(--lane) * 0.68);
  letter-spacing: 0.03em;
  line-height: calc(var(--lane) * 0.8);
  text-overflow: ellipsis;
  white-space: nowrap;
  writing-mode: vertical-rl;
}

.tail { height: 3rem; clip-path: polygon(0 0, 100% 0, 100% 100%, 50% calc(100% - 0.6rem), 0 100%) }
.lane:nth-child(even) .tail { height: 4rem }

.target { position: absolute; inset: 0; min-height: 0; border-radius: 0; cursor: pointer }
.target:hover { background: color-mix(in srgb, var(--ink) 16%, transparent) }

.mark { position: absolute; inset: 0 -1rem; z-index: 1; margin: auto; pointer-events: none }

.seal {
  --size: clamp(1rem, var(--lane) * 0.85, 1.7rem);
  display: grid;
  place-content: center;
  width: var(--size);
  height: var(--size);
  border: 2px solid;
  border-radius: 50%;
  background: var(--paper-light);
  box-shadow: 0 1px 3px #0006;
  color: var(--ink);
  print-color-adjust: exact;
}

.seal :global(svg) { width: calc(var(--size) * 0.7); height: calc(var(--size) * 0.7) }

/* A brass pin is stuck in the ribbon, with no disc to crowd its outline. */
.pinned { border: 0; background: none; box-shadow: none; color: var(--text); rotate: 35deg }

.pinned :global(svg) {
  width: calc(var(--size) * 1.3);
  height: calc(var(--size) * 1.3);
  fill: #f0c95c;
  stroke-width: 1.4;
}

.interest {
  width: calc(var(--lane) * 0.36);
  height: calc(var(--lane) * 0.36);
  border: 2px solid var(--ink);
  background: var(--paper-light);
  rotate: 45deg;
  print-color-adjust: exact;
}

.key {
  --lane: 1.5rem;
  display: flex;
  flex-wrap: wrap;
  gap: 0.3rem 1.2rem;
  justify-content: center;
  margin: 0;
  padding: 0 1rem 0.8rem;
  color: var(--faded);
  font-size: 0.9rem;
}

.key li { display: flex; gap: 0.45rem; align-items: center; margin: 0 }
.swatch { height: 1.1rem }

@container minutes (max-width: 38rem) {
  .lanes { grid-row: 1 / span 2 }
}

/* Paper has no tips, so names get more room. Above a quarter of a sheet, they wouldn't repeat. */
@media print {
  .head { max-height: 11rem }
}
