@import "stet/look";

@palette { color: #c8402f; gray: warm }

:root {
  --font-heading: "Iowan Old Style", "Palatino Linotype", Palatino, Georgia, "Liberation Serif", serif;
  --font-sans: ui-rounded, "Avenir Next", "Segoe UI", "Liberation Sans", system-ui, sans-serif;
  --font-size: 16px;
  --radius: 12px;
  --ink: #46302a;
  --soft-ink: #75594e;
  --paper: #fffaf2;
  --line: #eadccb;
  --coral: #c8402f;
  --gold: #f7cf62;
  --teal: #26776c;
  --lift: 0 1px 2px #46302a14, 0 8px 24px #46302a17;
  --card-width: clamp(20rem, 30vw, 24rem);
}

@media (max-width: 730px) {
  :root { --card-width: 18rem }
}

html, body { background: #fdf5ea; color: var(--ink) }

/* A scroll bar that came and went with a long verdict would move the cheer button. So would a
   browser that scrolled to keep some part of the lesson card still. */
html { scrollbar-gutter: stable; overflow-anchor: none }

/* Notices keep to the bottom corner, and are no wider than the lesson card. So they lie over that
   card when it's beside the nursery, and below the verdict when it isn't. */
.toasts, #notices { width: var(--card-width); font-size: 0.9rem; line-height: 1.25 }
.toasts { --toasts-inset: auto 0.5rem 0.5rem auto }
.toast { padding-block: 0.3rem; overflow-wrap: anywhere }

/* A notice with an OK button is a long one, and would be too tall beside an F8 hint and an × too. */
.toast kbd, .toast button ~ button { display: none }

/* This is Stet's own notice, which says when the baby can't be saved. The toasts go above it. */
#notices { inset: auto 0.5rem 0.5rem auto; margin: 0 }
.toasts.raised { --toasts-inset: auto 0.5rem 4.25rem auto }

/* A link's question has two names in its title, and either may be wider than a phone. */
dialog:not(.book) { overflow-wrap: anywhere }

/* It gives each baby's totals a line of their own. */
dialog:not(.book) p { white-space: pre-line }

@media print {
  html, body { background: none; scrollbar-gutter: auto }
}
