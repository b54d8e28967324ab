.strip { --slots: 7; display: grid; min-height: 5.25rem }
.strip > * { grid-area: 1 / 1 }
p { place-self: center; margin: 0; color: var(--soft-ink); text-align: center }
ol { display: flex; justify-content: flex-end; margin: 0; padding: 0; list-style: none }

li {
  position: relative;
  flex: 0 0 calc(100% / var(--slots) - 6px);
  min-width: 0;
  margin-inline: 3px;
  padding: 0.5rem 0.3rem 0.2rem;
  border: 2px solid var(--line);
  border-radius: 12px;
  background: white;
  font-size: 0.8rem;
  text-align: center;
  white-space: nowrap;
}

li:last-child { border-color: var(--ink); font-weight: 700 }
.credited { background: #fff6d9 }
li.cheered { border-color: var(--coral) }

/* A trick's name can be too long for a narrow slot. */
.for-a-trick li { container-type: inline-size }
.for-a-trick .name { display: block; margin-inline: -0.3rem; font-size: min(1em, 19cqi) }

.points {
  position: absolute;
  top: -0.6rem;
  left: 0.3rem;
  padding: 0 0.45rem;
  border-radius: 1rem;
  background: var(--gold);
}

.cheered .points { background: var(--coral); color: white }

@media (max-width: 600px), (max-height: 480px), (max-width: 900px) and (max-height: 760px) {
  .strip { --slots: 4; min-height: 4.5rem }
  li:nth-last-child(n + 5) { display: none }
}
