.field {
  display: grid;
  grid-template-columns: minmax(0, 1fr) 5.5rem;
  align-items: center;
  gap: 0 0.75rem;

  & label { font-size: 0.9rem; font-weight: 400 }
  & .input { grid-area: 1 / 2 / 3; width: 100% }
  & .input input { min-width: 0; padding-inline: 0.25rem 0; text-align: right }
  & .input input:last-child { padding-right: 0.65rem }
  & [type="range"] { width: 100%; height: 1.5rem; min-height: 0; margin: 0 }
  & small { grid-column: 1 / -1 }
}
