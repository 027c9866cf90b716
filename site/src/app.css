.page {
  --gutter: 2.25rem;

  display: grid;
  grid-template-columns: minmax(0, 1fr);
  gap: 1rem;
  max-width: 100rem;
  margin: auto;
  padding: 1.25rem clamp(0.6rem, 2vw, 2rem) 3rem;

  & > header {
    display: flex;
    flex-wrap: wrap;
    align-items: center;
    justify-content: space-between;
    gap: 0.5rem 2rem;
  }
}

h1 { font-size: clamp(1.6rem, 3vw, 2rem) }

main {
  display: grid;
  grid-template-columns: minmax(0, 1fr);
  gap: 1rem;
}
