@import "stet/look";

@palette { color: #7a2229; gray: warm }

:root {
  --paper: #f8f1de;
  --paper-light: #fdf9ee;
  --paper-dark: #ece0c2;
  --text: #2b2419;
  --faded: #6a5d47;
  --rule: #dccfae;
  --red-ink: #a1262c;
  --leather: #571a1f;
  --gilt: #e6cd92;
  --baize: #1c332b;

  --background: var(--paper-light);
  --card: var(--paper-light);
  --popover: var(--paper-light);
  --secondary: var(--paper-dark);
  --muted: var(--paper-dark);
  --border: var(--rule);
  --accent: var(--paper-dark);
  --muted-foreground: var(--faded);
  --font-sans: "Iowan Old Style", "Palatino Linotype", Palatino, Georgia, "Liberation Serif", serif;
  --font-heading: var(--font-sans);
  --font-size: 1.0625rem;
  --radius: 4px;
}

/* What's scrolled to stays clear of the ribbons' names above, and of the floating button below. */
html { scroll-padding-block: 7rem 4.5rem }

/* Notices lie over the foot of the screen, so while there's one, a refusal's reason stays above. */
.has-notices .refusal { scroll-margin-bottom: 40dvh }

@media (max-width: 44rem) {
  .has-notices dialog:has(.problem) { max-height: 45dvh; margin-top: 1rem }
}

body {
  min-height: 100dvh;
  color: var(--text);
  background: radial-gradient(90rem 40rem at 50% 0, #2b4c3f, transparent) no-repeat var(--baize);
}

/* Each councillor has an ink, for their ribbon and their name in the margin. */
.ink-0 { --ink: #9c2a32 }
.ink-1 { --ink: #27558f }
.ink-2 { --ink: #8f6208 }
.ink-3 { --ink: #2f6b3f }
.ink-4 { --ink: #6f3b8c }
.ink-5 { --ink: #b04a17 }
.ink-6 { --ink: #136c75 }
.ink-7 { --ink: #a8356e }
.ink-8 { --ink: #5f6817 }
.ink-9 { --ink: #3b3f86 }
.ink-10 { --ink: #6d4529 }
.ink-11 { --ink: #44545f }

.caption {
  color: var(--faded);
  font-size: 0.75rem;
  font-weight: 400;
  letter-spacing: 0.14em;
  text-transform: uppercase;
}

/* Something in the record that may be a slip of the pen. */
.query { color: var(--red-ink); font-size: 0.9rem }

/* The number that an item went out under, which a reply may go by. */
.sent-as { color: var(--red-ink); font-size: 0.9rem; font-weight: 700; line-height: 1.2 }

/* A small link with an icon, written into the book. */
.errand {
  display: inline-flex;
  gap: 0.3rem;
  align-items: center;
  min-height: 1.5rem;
  font-size: 0.9rem;
}

/* A row of short fields in a form. */
.side-by-side { display: flex; gap: 0.75rem; align-items: end }
.side-by-side > label { flex: 1; min-width: 0 }

.labelled { display: grid; gap: 0.35rem }

textarea { max-height: 40dvh }

/* On paper there's just the book. The plain buttons stay, since they hold people's names. */
@media print {
  :root { --paper: white; --background: white }
  body { background: none }
  main button:not(.plain, th *), .refusal, .key li:last-child { display: none !important }
}
