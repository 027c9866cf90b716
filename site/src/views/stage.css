.stage { gap: 0.75rem }

/* The header keeps one height, or the sketch would jump as the sum's length changed. */
hgroup { flex: 1 1 36rem }

.hint {
  margin-left: auto;

  &::before { display: none }
}

.transport {
  display: flex;
  align-items: center;
  gap: 0.4rem;

  & label { display: flex; align-items: center; gap: 0.5rem }
  & .input { width: 6.25rem }
  & .sweep { width: 6rem }
  & input { min-width: 0; text-align: right }
}
