.toolbar { display: flex; flex-wrap: wrap; align-items: center; gap: 0.4rem }
.segmented { background: #f1e4d3 }
.book { background: var(--teal); color: white }

/* In high contrast, a button that's on needs the background that the look gives it. */
@media not (forced-colors: active) {
  .ghost[aria-pressed="true"]:not(:hover) { background: none }
}

@media (max-width: 600px) {
  .toolbar { width: 100%; gap: 0.15rem; font-size: 0.9rem }
  .segmented { margin-right: auto }
  button { padding-inline: 0.55rem; font-size: inherit }
}
