.stage { position: relative; overflow: hidden; border-radius: 20px; box-shadow: var(--lift) }
.stage > svg { display: block; width: 100%; height: auto; user-select: none }

#latest {
  position: absolute;
  top: 5%;
  left: 56%;
  translate: -50%;
  margin: 0;
  padding: 0.1em 0.8em;
  border-radius: 2em;
  background: #fffaf2;
  font: italic 700 clamp(0.95rem, 2vw, 1.5rem) / 1.5 var(--font-heading);
  white-space: nowrap;
}

#baby { --ghost: #f5c84f }
#latest.step { background: #ffeeb3; outline: 2px dashed var(--coral) }
#latest.wanted { background: var(--gold) }

.snores { fill: var(--teal); font: italic 700 26px var(--font-heading); letter-spacing: 6px }

.bubble path { fill: white; stroke: var(--coral); stroke-width: 3; stroke-linejoin: round }
.bubble text { fill: var(--coral); font: italic 700 27px var(--font-heading); text-anchor: middle }

@media (prefers-reduced-motion: no-preference) {
  #latest, .bubble { animation: pop 180ms ease-out }
  .snores { animation: drift 2s ease-in-out infinite alternate }
}

@keyframes drift {
  to { translate: 4px -8px; opacity: 0.5 }
}

@keyframes pop {
  from { scale: 0.7 }
  70% { scale: 1.08 }
}
