.toolbar { display: flex; flex-wrap: wrap; align-items: center; gap: 0.4rem }
.segmented { background: #f1e4d3 }
.ghost[aria-pressed="true"]:not(:hover) { background: none }
.book { background: var(--teal); color: white }

@media (max-width: 600px) {
  .toolbar { width: 100%; gap: 0.15rem; font-size: 0.9rem }
  .segmented { margin-right: auto }
  button { padding-inline: 0.55rem; font-size: inherit }
}
