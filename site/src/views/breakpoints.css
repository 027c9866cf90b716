.last-row {
  display: flex;
  align-items: center;
  gap: 2px;

  & span { flex: none; width: 4rem }
  & i { flex: none; width: 0.6rem; height: 0.75rem; border: 1px solid var(--spacing-ink); border-radius: 2px }
  & .filled { border: 0; background: var(--cards) }
  &.half-empty { color: var(--caution); font-weight: 600 }
  &.half-empty i { border-color: var(--caution) }
}
