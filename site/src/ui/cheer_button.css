.cheer {
  width: 13rem;
  max-width: 100%;
  padding: 0;
  height: var(--button-height);
  border: 0;
  border-radius: 2rem;
  background: var(--coral);
  box-shadow: 0 5px 0 #8f2a1e;
  color: white;
  font: italic 700 1.7rem var(--font-heading);
  touch-action: manipulation;
  user-select: none;
  transition: translate 60ms, box-shadow 60ms;
}

.cheer:focus-visible { outline: 3px solid var(--gold); outline-offset: 5px }
.cheer:active { translate: 0 4px; box-shadow: 0 1px 0 #8f2a1e }

.charm { display: flex; align-items: center; gap: 3px; height: var(--button-height) }
.charm span { margin-right: 0.35rem; color: var(--soft-ink); font-weight: 600 }
.charm svg { width: 1.6rem; height: 1.5rem }
.charm path { fill: #e9dccd; transition: fill 200ms }
.charm .full { fill: #e2574a }

@container nursery (max-width: 41rem) {
  .cheer { width: 100% }
  .charm svg { width: 1.25rem }
}

@media (forced-colors: active) {
  .cheer { border: 3px solid }
}
