h3 { margin: 0 0 0.4rem; font: 700 0.95rem var(--font-sans) }
#choices { display: grid; grid-template-columns: repeat(3, minmax(0, 1fr)); gap: 6px }

button {
  position: relative;
  display: grid;
  grid-template-columns: minmax(0, 1fr);
  align-content: start;
  justify-items: center;
  gap: 0;
  height: auto;
  padding: 0.25rem 0 0.15rem;
  border: 2px solid var(--line);
  border-radius: 12px;
  background: white;
  color: var(--ink);
  font-size: 0.78rem;
  line-height: 1.25;
  white-space: normal;
}

button > :global(.snapshot) { max-width: 4.5rem }
button:hover { border-color: var(--gold) }
button[aria-pressed="true"] { border-color: var(--ink); background: #ffeeb3 }

.learned {
  position: absolute;
  top: 3px;
  right: 3px;
  display: grid;
  padding: 2px;
  border-radius: 50%;
  background: var(--teal);
  color: white;
}

@media (forced-colors: active) {
  button[aria-pressed="true"] { border-color: Highlight; background: Highlight; color: HighlightText }
}
