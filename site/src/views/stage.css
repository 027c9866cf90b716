.stage { gap: 0.75rem; padding-block: 1rem }

/* The header keeps one height, or the sketch would jump as the words in it changed. */
.stage > header { row-gap: 0.25rem }

h2 { flex: 1 1 15rem }

#shown-tier { width: 100%; margin: 0; color: var(--muted-foreground); font-size: 0.9rem }

/* The tiers' names stand above the chart. */
.stage:has(#shown-tier) > :global(.plot) { margin-top: 0.75rem }

.hint {
  margin-left: auto;

  &::before { display: none }
}

.transport {
  display: flex;
  align-items: center;
  gap: 0.3rem;

  & label { display: flex; align-items: center; gap: 0.5rem }
  & .input { width: 5.5rem }
  & .sweep { width: 5.75rem }
  & input { min-width: 0; padding-inline: 0.25rem 0; text-align: right }
}
