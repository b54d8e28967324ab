/* This has a line of its own, above the footer's buttons, where it's in view when they are. */
.outcome { order: -1; width: 100% }
p { min-height: 1lh; margin: 0; color: var(--teal); font-weight: 700; text-align: end }
p:has(+ label) { display: none }
textarea { width: 100%; max-height: 6rem; word-break: break-all; resize: none }
