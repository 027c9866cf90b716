/* The desk is as wide as the chart below it, so where their scales agree, the window's right edge
   is over the cursor. */
.desk {
  height: 16.5rem;
  margin-left: var(--gutter);
  scroll-margin-top: 7rem;
  container-type: inline-size;
  border-radius: 8px;
  background: radial-gradient(var(--rule) 1px, transparent 1.5px) 0 0 / 14px 14px;
}

.window {
  /* One of the sketched screen's pixels. It's kept small enough for a whole card to show. */
  --px: min(100cqw / var(--widest), 11rem / var(--widest-card));

  position: relative;
  display: flex;
  flex-direction: column;
  width: calc(var(--screen) * var(--px));
  height: 100%;
  border-radius: 8px;
  background: var(--panel);
  box-shadow: 0 0 0 1.5px var(--foreground), 0 10px 24px -12px #0006;

  /* This grip invites a drag. */
  &::after {
    content: "";
    position: absolute;
    top: 50%;
    left: 100%;
    width: 9px;
    height: 2.5rem;
    border: 2px solid var(--panel);
    border-radius: 5px;
    background: var(--foreground);
    translate: -4px -50%;
  }

  /* A phone has no room to draw every screen to one scale. */
  @media (width < 40rem) { --px: min(100cqw / var(--screen), 8rem / var(--widest-card)) }
}

.title-bar {
  display: flex;
  gap: 4px;
  padding: 6px 8px;
  overflow: hidden;
  border-radius: 7px 7px 0 0;
  background: var(--foreground);

  & i { flex: none; width: 6px; height: 6px; border-radius: 50%; background: var(--spacing-ink) }
}

.viewport {
  position: relative;
  display: flex;
  flex: 1;
  flex-direction: column;
  justify-content: flex-end;
  min-height: 0;
  padding-block: 0.6rem;
  overflow: hidden;
}

.sidebar {
  --line: color-mix(in srgb, var(--sidebar-ink) 35%, transparent);

  position: absolute;
  inset-block: 0.6rem;
  left: calc(var(--left) * var(--px));
  width: calc(var(--sidebar) * var(--px));
  border-radius: 4px;
  background:
    repeating-linear-gradient(transparent 0 13px, var(--line) 0 17px) 50% 0 / 70% 60% no-repeat,
    color-mix(in srgb, var(--sidebar-ink) 16%, transparent);
}

.cards {
  --size: calc(var(--card) * var(--px));

  display: grid;
  grid-template-columns: repeat(var(--columns), var(--size));
  grid-auto-rows: calc(1.28 * var(--size));
  gap: calc(var(--gap) * var(--px));
  margin: 0 0 auto calc(var(--first-column) * var(--px));
}

/* The two stripes stand for a product's name and its price. */
.product {
  background:
    linear-gradient(var(--rule) 0 0) 0 87% / 85% 5% no-repeat,
    linear-gradient(var(--cards) 0 0) 0 96% / 35% 5% no-repeat;
}

.picture {
  display: grid;
  place-items: center;
  height: var(--size);
  border-radius: 7%;
  background: oklch(var(--picture-lightness) 0.05 var(--hue));
  color: oklch(var(--icon-lightness) 0.1 var(--hue));

  & :global(svg) { width: calc(0.5 * var(--size)); height: calc(0.5 * var(--size)); stroke-width: 1.5 }
}

.hole {
  border-radius: 7%;
  outline: 1px dashed var(--spacing-ink);
  outline-offset: -1px;

  .half-empty & {
    outline-color: var(--caution);
    background: var(--hatching);
  }
}

.sum {
  width: 100%;
  color: var(--muted-foreground);
  font-size: 0.9rem;
  line-height: 1.25rem;

  @media (width < 44rem) { min-height: 2.5rem }

  & span { white-space: nowrap }
  & b { color: var(--foreground); font-weight: 600 }
  & .of-sidebar b { color: var(--sidebar-ink) }
  & .of-cards b { color: var(--cards) }
}
