@import "stet/look";

@palette { color: #c8402f; gray: warm }

:root {
  --font-heading: "Iowan Old Style", "Palatino Linotype", Palatino, Georgia, "Liberation Serif", serif;
  --font-sans: ui-rounded, "Avenir Next", "Segoe UI", "Liberation Sans", system-ui, sans-serif;
  --font-size: 16px;
  --radius: 12px;
  --ink: #46302a;
  --soft-ink: #75594e;
  --paper: #fffaf2;
  --line: #eadccb;
  --coral: #c8402f;
  --gold: #f7cf62;
  --teal: #26776c;
  --lift: 0 1px 2px #46302a14, 0 8px 24px #46302a17;
}

html, body { background: #fdf5ea; color: var(--ink) }

/* On a phone, a toast at the bottom could land on the cheer button. */
@media (max-width: 900px) {
  .toasts { --toasts-inset: 0.5rem 0.5rem auto auto }
}
