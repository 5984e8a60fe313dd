@import "stet/look";

/* Each view's own rules are beside it, in src/. */
@palette { color: #1f4f8f; gray: warm }

:root {
  --font-heading: "Iowan Old Style", "Palatino Linotype", Palatino, Georgia, serif;
  --grout: #2b2320;
  --porcelain: #fbf3df;
  --red-ink: light-dark(#ad3a26, #f0957a);
  --blue-ink: light-dark(#1f4f8f, #9cc2ec);
  --backdrop: light-dark(#e4d5b7, #8d8171);
  --panel: light-dark(#fffcf4, #2b2623);
}

html, body { background: light-dark(#f3ead8, #191615); }
h2 { font-family: var(--font-heading); font-size: 1.3rem; }

/* The call button floats over the rack, and mustn't hide what has the focus. */
html:has(.rack :focus-visible) { scroll-padding-bottom: 5rem; }

/* Toasts go at the top, where they don't cover the verdict. */
.toasts { --toasts-inset: 3rem 1rem auto auto; }
