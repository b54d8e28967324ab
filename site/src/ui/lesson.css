.lesson {
  display: grid;
  gap: 0.9rem;
  padding: 1.1rem 1.25rem;
  border-radius: 20px;
  background: var(--paper);
  box-shadow: var(--lift);
  overflow-wrap: anywhere;
}

p, h2, h3, ol { margin: 0 }
ol { padding: 0; list-style: none }
h2 { font: italic 700 1.8rem / 1.15 var(--font-heading) }

h2 small {
  display: block;
  color: var(--teal);
  font: 700 0.75rem / 1.8 var(--font-sans);
  letter-spacing: 0.08em;
  text-transform: uppercase;
}

/* This holds the baby's name, so it may need a second line. */
button { padding-block: 0.4rem; white-space: normal; overflow-wrap: anywhere }

h2 + p { margin-top: -0.55rem }

h3 {
  display: flex;
  align-items: baseline;
  justify-content: space-between;
  margin-bottom: 0.4rem;
  font: 700 0.95rem var(--font-sans);
}

.note {
  margin-top: 0.4rem;
  min-height: 2.7em;
  color: var(--soft-ink);
  font-size: 0.85rem;
  line-height: 1.35;
}

.note strong { color: var(--teal) }

.ladder {
  display: grid;
  grid-template-columns: repeat(5, 1fr);
  gap: 4px;
  color: var(--soft-ink);
  font-size: 0.75rem;
  text-align: center;
  white-space: nowrap;
}

.ladder li { margin: 0; padding-top: 0.2rem; border-top: 6px solid var(--line) }
.ladder .learned { border-color: var(--teal); color: var(--teal) }
.ladder [aria-current] { border-color: var(--gold); color: var(--ink); font-weight: 700 }

#knack { font: 700 1.4rem / 1 var(--font-heading) }
.bar { position: relative; height: 0.9rem; border-radius: 1rem; background: var(--line) }
.filled { height: 100%; border-radius: inherit; background: var(--teal); transition: width 400ms }

.mark {
  position: absolute;
  inset-block: -4px;
  width: 3px;
  border-radius: 2px;
  background: var(--ink);
}

#way {
  display: grid;
  grid-template-columns: repeat(4, minmax(0, 1fr));
  gap: 6px;
  counter-reset: step;
}

#way li {
  position: relative;
  margin: 0;
  padding: 0.45rem 0.2rem 0.2rem;
  border: 2px solid var(--line);
  border-radius: 12px;
  background: white;
  font-size: 0.78rem;
  line-height: 1.25;
  text-align: center;
  counter-increment: step;
  transition: background-color 150ms;
}

#way li::before {
  content: counter(step);
  position: absolute;
  top: 1px;
  left: 6px;
  color: var(--soft-ink);
}

/* A trick's name can be too long for a quarter of a narrow card. */
#way.for-a-trick { grid-template-columns: repeat(auto-fill, minmax(4.8rem, 1fr)) }
#way.for-a-trick .name { display: block; margin-inline: -0.2rem }

#way .chance { display: block; color: var(--teal); font-size: 0.95rem }
#way .wobbly { border: 2px dashed var(--coral) }
#way .unsteady { color: var(--coral) }
#way .now { background: #ffeeb3 }

/* The mark has a rim, to show where the bar is filled past it. */
@media (forced-colors: active) {
  .bar { outline: 1px solid }
  .filled { background: Highlight }
  .mark { background: CanvasText; outline: 1px solid Canvas }
}
