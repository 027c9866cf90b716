.halves {
  display: grid;
  grid-template-columns: repeat(auto-fit, minmax(min(21rem, 100%), 1fr));
  gap: 1.5rem 3rem;
}

.half {
  display: grid;
  grid-template: auto 1fr auto / minmax(0, 1fr);
  gap: 0.6rem;
}

.budgets { display: grid; grid-template-columns: repeat(8, minmax(0, 1fr)); min-height: 11rem }

.budget {
  display: flex;
  flex-direction: column;
  align-items: center;
  justify-content: flex-end;
  gap: 0.25rem;
  padding: 0.3rem 0;
  border-radius: var(--radius);

  & small { color: var(--muted-foreground); font-size: min(0.72rem, 3.1vw) }
  & b { width: 1.7rem; border-radius: 50%; font-weight: 600; line-height: 1.7rem; text-align: center }
  &:hover { background: color-mix(in srgb, var(--images) 8%, transparent) }

  & .bar {
    width: 70%;
    height: calc(2px + var(--wasted) * 8.5rem);
    border-radius: 4px 4px 0 0;
    background: color-mix(in srgb, var(--images) 28%, transparent);
    transition: height 0.2s;
  }

  &[aria-pressed="true"] {
    & small { color: var(--images); font-weight: 700 }
    & .bar { background: var(--images) }
    & b { background: var(--images); color: var(--panel) }
  }
}

.sizes {
  container-type: inline-size;
  display: flex;
  flex-wrap: wrap;
  align-items: flex-end;
  gap: min(0.6rem, 1vw);
  margin: 0;
  padding: 0;
  list-style: none;

  & li {
    display: grid;
    justify-items: center;
    min-width: 1.9rem;
    line-height: 1.35;
  }

  & small { color: var(--muted-foreground); font-size: 0.72rem }
}

/* The pictures are all to one scale, which is small enough for them to share a row. */
.picture {
  display: grid;
  place-items: center;
  width: calc(var(--image) * min(8.5rem / var(--largest), (100cqw - var(--count) * 1.25rem) / var(--total)));
  aspect-ratio: 1;
  margin-bottom: 0.3rem;
  border-radius: 7%;
  background: color-mix(in srgb, var(--images) 14%, transparent);
  color: var(--images);

  & :global(svg) { width: 55%; height: auto; stroke-width: 1.25 }
}

/* One's own widths can be too many for a phone's row, so each gets a cell that the largest fills. */
.sizes.many {
  --cell: 3.5rem;

  display: grid;
  grid-template-columns: repeat(auto-fill, minmax(var(--cell), 1fr));
  gap: 0.6rem 0.4rem;

  & .picture { width: calc(var(--image) * var(--cell) / var(--largest)) }
}
