ul {
  display: grid;
  grid-template-columns: repeat(auto-fill, minmax(min(22rem, 100%), 1fr));
  gap: 0.5rem;
  margin: 0;
  padding: 0;
  list-style: none;
}

.warning-row {
  --tone: var(--muted-foreground);

  display: grid;
  grid-template-columns: auto 1fr auto;
  align-content: start;
  align-items: center;
  gap: 0.1rem 0.6rem;
  width: 100%;
  height: 100%;
  padding: 0.6rem 0.8rem;
  border: 1px solid var(--rule);
  border-radius: var(--radius);
  text-align: left;
  white-space: normal;

  &.serious { --tone: var(--caution) }
  &:hover, &.current { background: color-mix(in srgb, var(--tone) 8%, transparent) }
  &.current { border-color: var(--tone) }
  & :global(svg), & .widths { color: var(--tone) }
  & b { font-weight: 600 }
  & .widths { font-size: 0.85rem }
  & small { grid-column: 2 / -1; color: var(--muted-foreground) }
}

.remedies, .all-clear { display: flex; flex-wrap: wrap; align-items: center; gap: 0.5rem }
.remedies button { max-width: 100%; height: auto; min-height: 28px; white-space: normal }
.all-clear { color: var(--cards) }
