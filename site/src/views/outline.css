/* It stays in sight, so that a change to the design shows its effect from anywhere on the page. */
nav {
  position: sticky;
  top: 0;
  z-index: 2;
  display: flex;
  gap: 0.4rem;
  margin-block: -0.5rem;
  padding-block: 0.5rem;
  overflow-x: auto;
  background: var(--paper);
  scrollbar-width: none;
}

a {
  flex: none;
  padding: 0.3rem 0.85rem;
  border: 1px solid var(--rule);
  border-radius: 2rem;
  background: var(--panel);
  color: var(--foreground);
  font-size: 0.9rem;
  text-decoration: none;

  &:hover { border-color: var(--spacing-ink) }
}

b { color: var(--cards) }

.caution { color: var(--caution) }
.images { color: var(--images) }
