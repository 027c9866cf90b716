.last-row {
  display: flex;
  align-items: center;
  gap: 2px;

  & span { flex: none; width: 4rem }
  & i { flex: none; width: 0.6rem; height: 0.75rem; border: 1px solid var(--spacing-ink); border-radius: 2px }
  & .filled { border: 0; background: var(--cards) }
  &.half-empty { color: var(--caution); font-weight: 600 }
  &.half-empty i { border-color: var(--caution) }
}

button { white-space: nowrap }

small { display: none; font-size: 0.75rem; white-space: normal }

/* On a phone, the number of columns says enough about what changes, except where a tier starts. */
@media (width < 40rem) {
  section :global(tr > :nth-child(2)), .last-row i { display: none }
  section :global(:is(th, td)) { padding-inline: 0.3rem; font-size: 0.8rem }
  .last-row span { width: auto }
  small { display: block; max-width: 7rem }
}
