aside.panel {
  grid-template-columns: repeat(auto-fit, minmax(min(14rem, 100%), 1fr));
  gap: 0.8rem 2rem;
  padding: 1rem 1.25rem;
}

fieldset {
  display: grid;
  align-content: start;
  gap: 0.3rem;
  min-width: 0;
  margin: 0;
  padding: 0;
  border: 0;
}

legend {
  width: 100%;
  margin-bottom: 0.3rem;
  padding: 0;

  &, & label {
    color: var(--muted-foreground);
    font-size: 0.75rem;
    font-weight: 700;
    letter-spacing: 0.06em;
    text-transform: uppercase;
  }

  & label { display: flex; align-items: center; justify-content: space-between }
}

.tiers { grid-column: 1 / -1 }

/* It floats, so that it's seen from any field and doesn't move a slider that's being dragged. */
.conflict {
  position: fixed;
  inset: auto 1rem 1rem;
  z-index: 2;
  display: flex;
  align-items: center;
  gap: 1rem;
  width: fit-content;
  margin: auto;
  padding: 0.75rem 1rem;
  border: 1.5px solid var(--destructive);
  border-radius: var(--radius);
  background: var(--panel);
  box-shadow: 0 8px 30px #0003;

  & p { margin: 0 }
  & button { flex: none }

  @media (width >= 64rem) { left: 22rem }
}
