.welcome {
  display: grid;
  gap: 1rem;
  padding: 1.5rem;
  border-radius: 20px;
  background: var(--paper);
  box-shadow: var(--lift);
}

h2, p, ul, li { margin: 0 }
h2 { font: italic 700 1.8rem / 1.15 var(--font-heading) }
ul { display: grid; gap: 0.5rem; padding-left: 1.1rem }
li::marker { color: var(--coral) }
button { justify-self: stretch; height: 2.9rem; font-size: 1.05rem }

.unreadable { padding: 0.6rem 0.9rem; border-radius: var(--radius); background: var(--gold) }

.skins { display: flex; gap: 0.7rem }

.skins input {
  width: 2.4rem;
  height: 2.4rem;
  margin: 0;
  border: 0;
  border-radius: 50%;
  appearance: none;
  cursor: pointer;
}

.skins input:checked { box-shadow: 0 0 0 3px var(--paper), 0 0 0 5px var(--ink) }

@media (forced-colors: active) {
  .skins input { forced-color-adjust: none; border: 2px solid CanvasText; outline-color: Highlight }
  .skins input:checked { box-shadow: 0 0 0 2px Canvas, 0 0 0 5px CanvasText }
}
