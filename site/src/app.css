.page {
  --gutter: 2.25rem;

  display: grid;
  grid-template-columns: minmax(0, 1fr);
  gap: 0.75rem;
  max-width: 100rem;
  margin: auto;
  padding: 1.25rem clamp(0.6rem, 2vw, 2rem) 3rem;

  & > header {
    display: flex;
    flex-wrap: wrap;
    align-items: center;
    justify-content: space-between;
    gap: 0.5rem 2rem;
  }
}

h1 { font-size: clamp(1.6rem, 3vw, 2rem) }

main {
  display: grid;
  grid-template-columns: minmax(0, 1fr);
  gap: 1rem;
}

/* Where there's room, the controls stay beside whichever panel is being read. */
@media (width >= 64rem) {
  main {
    grid-template-columns: 18.5rem minmax(0, 1fr);

    & > :global(section) { grid-column: 2 }
  }

  .controls {
    position: sticky;
    top: 3.25rem;
    z-index: 3;
    grid-area: 1 / 1 / span 6;
    align-self: start;
    max-height: calc(100dvh - 4rem);
    overflow-y: auto;
  }
}
