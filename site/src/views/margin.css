.chooser {
  display: inline-block;
  width: auto;
  max-width: 100%;
  padding: 0.1rem 0.2rem;
  text-align: inherit;
  cursor: pointer;
}

.chooser:hover .signature { text-decoration: underline 1px; text-underline-offset: 0.2em }

.pin { display: inline-flex; gap: 0.25rem; align-items: center; color: var(--text) }

/* The stage, its date and the reply are stacked, or on a narrow page, run on. */
.standing { display: grid; gap: 0.15rem; justify-items: end; margin: 0.3rem 0.2rem 0 }
.sent-on { color: var(--faded); font-size: 0.8rem; line-height: 1.2 }
.stage { line-height: 1.3; white-space: nowrap; text-underline-offset: 0.25em }
.stage:not(.stage-not_sent) { color: var(--text); font-weight: 700 }
.stage.stage-changed { color: #7d5204; text-decoration: underline wavy 1px }
.stage.stage-queried { color: var(--red-ink) }
.stage.stage-agreed { padding: 0.1rem 0.35rem; border: 2px solid; color: #24602f; rotate: -3deg }

@container minutes (max-width: 38rem) {
  .standing { display: flex; flex-wrap: wrap; gap: 0.25rem 0.5rem; align-items: center }
}

p { margin: 0.4rem 0.6rem; text-align: left }

.choice {
  display: grid;
  min-width: 11rem;
  margin-block: 0.3rem;
  padding-left: 0.6rem;
  border-left: 5px solid var(--ink);
  line-height: 1.2;
}

.choice small { color: var(--faded); font-size: 0.85rem }
.barred { border-left-color: var(--rule) }
.barred b { color: var(--faded); font-weight: 400; text-decoration: line-through }
.barred small { color: var(--red-ink) }

.refusal {
  position: absolute;
  right: 0.4rem;
  bottom: 0.4rem;
  z-index: 1;
  display: flex;
  gap: 0.3rem;
  align-items: center;
  padding: 0 0.3rem;
  border: 1px solid;
  background: #fff4ee;
  box-shadow: 0 3px 10px #0004;
  color: var(--red-ink);
  line-height: 1.25;
  rotate: -0.8deg;
}

.signature {
  display: block;
  padding-right: 0.15em;
  color: var(--ink);
  font-size: 1.25rem;
  font-style: italic;
  line-height: 1.2;
  overflow-wrap: anywhere;
  rotate: -2.5deg;
}

.stamp {
  display: inline-block;
  width: min-content;
  padding: 0.25rem 0.5rem;
  border: 4px double;
  color: var(--red-ink);
  font-size: 0.8rem;
  font-weight: 700;
  letter-spacing: 0.12em;
  line-height: 1.25;
  text-align: center;
  text-transform: uppercase;
  rotate: -6deg;
}

/* A name is written in afresh when an item changes hands. */
@media screen and (prefers-reduced-motion: no-preference) {
  .signature { animation: write 0.6s ease-out }
}

@keyframes write {
  from { clip-path: inset(0 100% 0 0) }
  to { clip-path: inset(0) }
}
