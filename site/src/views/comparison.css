.comparison {
  display: flex;
  flex-wrap: wrap;
  align-items: flex-end;
  gap: 0.25rem 1.5rem;
  padding-top: 1rem;
  border-top: 1px solid var(--rule);

  & label { flex: 0 1 19rem }
  & .use { flex: none; padding-block: 0.3rem }
  & p { flex: 1 1 18rem; padding-block: 0.3rem }
}
