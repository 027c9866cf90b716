.stage { gap: 0.75rem }

.transport {
  display: flex;
  align-items: center;
  gap: 0.4rem;

  & label { display: flex; align-items: center; gap: 0.5rem }
  & .input { width: 6.25rem }
  & input { min-width: 0; text-align: right }
}
