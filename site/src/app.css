/* The page gives up width on a short screen, so that the button stays in view under the nursery. */
main {
  max-width: calc(clamp(34rem, (100svh - 17.5rem) * 800 / 440, 62rem) + 27.75rem);
  margin-inline: auto;
  padding: 0.75rem 1.25rem 1.5rem;
  background: none;
  color: var(--ink);
}

/* A card that shrinks leaves a gap until the page is scrolled back up (see ui/page_height.stet).
   If another tab starts a new baby, the gap might be all that showed, so a newborn has none. */
@media screen {
  main:not(:has(.newborn)) { min-height: var(--min-height) }
}

header {
  display: flex;
  flex-wrap: wrap;
  align-items: center;
  justify-content: space-between;
  gap: 0.25rem 1rem;
  margin-bottom: 0.75rem;
}

h1 { margin: 0; font: italic 700 clamp(1.4rem, 3vw, 2.1rem) / 1.3 var(--font-heading) }

/* The nursery is never so wide that its picture would push the verdict off the screen. */
.floor {
  --room-for-the-rest: 14rem;
  --nursery-width: calc((100svh - var(--room-for-the-rest)) * 800 / 440);
  display: grid;
  grid-template-columns: minmax(0, var(--nursery-width)) var(--card-width);
  justify-content: center;
  align-items: start;
  gap: 1.25rem;
}

.nursery {
  container: nursery / inline-size;
  display: grid;
  grid-template-columns: minmax(0, 1fr);
  gap: 1.1rem;
}

/* No column's width depends on the verdict, which grows downward, so the button stays put. */
.cheering {
  --button-height: 3.75rem;
  display: grid;
  grid-template-columns: minmax(0, 1fr) auto minmax(0, 1fr);
  align-items: start;
  gap: 0.75rem 1.25rem;
}

#verdict {
  display: grid;
  align-content: center;
  min-height: var(--button-height);
  margin: 0;
  font-size: 0.95rem;
  line-height: 1.35;
  overflow-wrap: anywhere;
}

/* With no room for a sentence beside the button, the verdict goes under it. */
@container nursery (max-width: 41rem) {
  .cheering { grid-template-columns: auto minmax(0, 1fr); column-gap: 0.75rem }
  #verdict { grid-column: 1 / -1; min-height: 2.7em; text-align: center }
}

/* In one column, the notices need room under the verdict too. */
@media (max-width: 600px), (max-width: 900px) and (orientation: portrait) {
  .floor {
    --room-for-the-rest: 28rem;
    grid-template-columns: minmax(0, max(21rem, var(--nursery-width)));
  }

  /* The welcome card goes straight under the picture. */
  .newborn .nursery > :global(:not(.stage)) { display: none }
}

@media (max-width: 600px) {
  main { padding-inline: 0.75rem }
}

/* A phone that's held sideways has no height to spare. */
@media (max-height: 480px) and (min-width: 601px) {
  main { padding: 0.4rem 0.75rem 1.5rem }
  header { margin-bottom: 0.4rem }
  .floor { --room-for-the-rest: 12.25rem; gap: 0.75rem }
  .nursery { gap: 0.6rem }
  .cheering { --button-height: 3.25rem }
}

/* While the book is open, it's all that goes on paper. Stet moves its notice into the open book. */
@media print {
  .reading > :global(:not(.book)), .reading :global(#notices) { display: none }
}
