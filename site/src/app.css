.desk {
  max-width: 86rem;
  margin: 0 auto;
  padding: 1.25rem 1.5rem 6rem;
  background: none;
  color: inherit;
}

header {
  display: flex;
  flex-wrap: wrap;
  gap: 0.75rem 2rem;
  align-items: end;
  justify-content: space-between;
  margin: 0 0.5rem 1.1rem;
}

h1 { margin: 0; color: var(--gilt); font-size: 1.9rem; font-weight: 400; letter-spacing: 0.01em }
hgroup p { margin: 0; color: #c5d2c4; font-style: italic }

.book {
  display: grid;
  grid-template-columns: minmax(23rem, 35%) minmax(0, 1fr);
  padding: 0.8rem 1.25rem;
  border-radius: 10px;
  outline: 1px solid #e6cd9244;
  outline-offset: -5px;
  background: var(--leather);
  box-shadow: 0 1.5rem 3rem #0008, inset 0 0 1rem #0007;
}

.leaf { min-width: 0; min-height: 70vh; background: var(--gutter) var(--paper) }

/* The shadows are the edges of the pages underneath. */
.left {
  --gutter: linear-gradient(to left, #5a421f66, #5a421f14 0.8rem, transparent 2.2rem);
  box-shadow: -2px 0 #d9caa4, -4px 0 var(--paper), -6px 0 #c9b88e;
}

.right {
  --gutter: linear-gradient(to right, #5a421f59, #5a421f14 0.8rem, transparent 2.2rem);
  container: minutes / inline-size;
  display: flex;
  flex-direction: column;
  box-shadow: 2px 0 #d9caa4, 4px 0 var(--paper), 6px 0 #c9b88e;
}

@media (max-width: 66rem) {
  .desk { padding: 1rem 0.25rem 5rem }
  .book { grid-template-columns: minmax(0, 1fr); gap: 0.4rem; padding: 0.4rem; outline: none }
  .leaf { --gutter: none; min-height: 0; box-shadow: none }
  .right { order: -1 }
}

@media print {
  header { display: none }
  .desk { padding: 0 }
  .book { display: block; padding: 0; outline: none; background: none; box-shadow: none }
  .leaf { --gutter: none; display: block; min-height: 0; box-shadow: none }
  .left { break-after: page }
}
