.tier-fields { display: grid; grid-template-columns: minmax(0, 1fr); gap: 0.5rem }
.tier-fields .segmented { flex-wrap: nowrap; width: fit-content }

.tier {
  display: grid;
  flex: 0 1 auto;
  gap: 0;
  width: 5.5rem;
  min-width: 0;
  height: auto;
  padding: 0.25rem 0;
  line-height: 1.2;

  & small { font-size: 0.7rem; font-weight: 400 }
  &[aria-pressed="true"] { background: var(--primary); color: var(--primary-foreground) }
}

.changes {
  display: flex;
  align-items: center;
  gap: 0.4rem;
  max-width: 22rem;
  white-space: nowrap;

  & .ghost { margin-left: auto }
}

hgroup p { margin: 0; font-size: 0.8rem }

.fields {
  display: grid;
  grid-template-columns: repeat(auto-fill, minmax(min(14rem, 100%), 1fr));
  gap: 0.3rem 2rem;
}
