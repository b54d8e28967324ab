.book {
  width: min(60rem, 100vw - 1rem);
  max-width: none;
  padding: 2rem clamp(1rem, 4vw, 2.75rem);
  border: 0;
  border-left: clamp(8px, 2vw, 20px) solid #7cc4b8;
  border-radius: 6px 22px 22px 6px;
  background: var(--paper);
  color: var(--ink);
  print-color-adjust: exact;
}

.close { position: absolute; top: 0.75rem; right: 0.75rem }
hgroup { text-align: center }
h2, h3, h4 { font-family: var(--font-heading); font-style: italic }
h2 { font-size: clamp(1.7rem, 5vw, 2.6rem); overflow-wrap: anywhere }

h3 {
  margin: 1.75rem 0 0.9rem;
  border-bottom: 2px dotted #e3c9ab;
  color: var(--teal);
  font-size: 1.35rem;
  line-height: 1.7;
  break-after: avoid;
}

h4 { margin: 0; font-size: 1.2rem }
p, li { margin: 0 }
ul { display: grid; margin-bottom: 0; padding: 0; list-style: none }
li { break-inside: avoid }
#totals, .blank, .facts, .photo p { color: var(--soft-ink) }
.blank { margin-top: 0.5rem; font-size: 0.9rem }

#skills, #tricks {
  grid-template-columns: repeat(auto-fit, minmax(7.75rem, 1fr));
  gap: 1.4rem 0.9rem;
  padding-top: 0.5rem;
}

.photo {
  position: relative;
  padding: 0.5rem 0.5rem 0.7rem;
  border: 2px dashed var(--line);
  text-align: center;
}

.photo p { font-size: 0.78rem; line-height: 1.45 }
.photo b { color: var(--ink); font-size: 0.95rem }

.print {
  display: grid;
  place-items: center;
  aspect-ratio: 4 / 3;
  margin-bottom: 0.4rem;
  padding: 0.25rem;
  background: #f6eee2;
}

.print span { color: #c9b39b; font: italic 700 2.5rem var(--font-heading) }
#tricks .print span { width: 100%; opacity: 0.35; filter: grayscale(1) }

.learned {
  border-color: transparent;
  background: white;
  box-shadow: 0 2px 8px #46302a33;
  rotate: -1.5deg;
}

.learned:nth-child(even) { rotate: 1.5deg }
.learned .print { background: linear-gradient(#fdeedd 72%, #f6cf7d 0) }

/* A strip of tape holds each photo in. */
.learned::before {
  content: "";
  position: absolute;
  top: -0.7rem;
  left: 32%;
  width: 36%;
  height: 1.2rem;
  background: #f2a99bbb;
  rotate: -3deg;
}

#habits { grid-template-columns: repeat(auto-fill, minmax(min(21rem, 100%), 1fr)); gap: 0.75rem }
#habits:empty { display: none }

.habit {
  display: grid;
  grid-template-columns: minmax(5rem, 28%) 1fr;
  align-items: center;
  gap: 0.9rem;
  padding: 0.7rem 0.9rem;
  border-radius: 12px;
  background: #fff0c7;
}

.outgrown { background: #f6eee2 }
.story { font-size: 0.92rem; line-height: 1.35 }
.facts { margin-top: 0.2rem; font-size: 0.8rem }

@media print {
  .close, footer { display: none }
}
