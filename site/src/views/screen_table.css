.entry {
  width: 4.75rem;
  height: 1.8rem;
  min-height: 0;
  padding: 0 0.5rem;
  border-color: var(--rule);
  text-align: right;

  &.name { width: 100%; min-width: 9rem; text-align: left }
  &.density, &.visits { width: 6.5rem }
}

.gets { color: var(--images); font-weight: 600 }

.wasted {
  display: inline-block;
  width: 6.5rem;
  background: linear-gradient(var(--images) 0 0) 0 50% / calc(var(--wasted) * 3rem) 0.4rem no-repeat;
}
