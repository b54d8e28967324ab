/* The page gives up width on a short screen, so that the button stays in view under the nursery. */
main {
  max-width: calc(clamp(34rem, (100dvh - 17.5rem) * 800 / 440, 62rem) + 27.75rem);
  margin-inline: auto;
  padding: 0.75rem 1.25rem 1.5rem;
  background: none;
  color: var(--ink);
}

header {
  display: flex;
  flex-wrap: wrap;
  align-items: center;
  justify-content: space-between;
  gap: 0.25rem 1rem;
  margin-bottom: 0.75rem;
}

h1 { margin: 0; font: italic 700 clamp(1.4rem, 3vw, 2.1rem) / 1.3 var(--font-heading) }

.floor {
  display: grid;
  grid-template-columns: minmax(0, 1fr) clamp(20rem, 30vw, 24rem);
  justify-content: center;
  align-items: start;
  gap: 1.25rem;
}

.nursery { display: grid; grid-template-columns: minmax(0, 1fr); gap: 1.1rem }

.cheering {
  display: grid;
  grid-template-columns: 1fr auto 1fr;
  align-items: center;
  gap: 0.75rem 1.25rem;
}

#verdict {
  display: grid;
  align-content: center;
  min-height: 2.7em;
  margin: 0;
  font-size: 0.95rem;
  line-height: 1.35;
}

@media (max-width: 900px) {
  .floor { grid-template-columns: minmax(0, max(24rem, (100dvh - 12rem) * 800 / 440)) }

  /* In one column, the welcome card goes straight under the picture. */
  .newborn .nursery > :global(:not(.stage)) { display: none }
}

@media (max-width: 600px) {
  main { padding-inline: 0.75rem }
  .cheering { grid-template-columns: auto minmax(0, 1fr); column-gap: 0.75rem }
  #verdict { grid-column: 1 / -1; text-align: center }
}
