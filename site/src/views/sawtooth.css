.tooth {
  color: var(--cards);

  &.with-sidebar { color: var(--sidebar-ink) }
  & polygon { fill: currentColor; fill-opacity: 0.13; transition: fill-opacity 0.15s }
  &.current polygon { fill-opacity: 0.32 }

  & polyline {
    fill: none;
    stroke: currentColor;
    stroke-width: 2;
    stroke-linecap: round;
    stroke-linejoin: round;
  }
}

.limit {
  position: absolute;
  inset-inline: 0;
  border-top: 1px dashed var(--spacing-ink);

  & span { position: absolute; bottom: 0; left: 0.25rem }
}

.count {
  position: absolute;
  bottom: 0;
  container-type: inline-size;
  color: var(--foreground);
  font-weight: 600;
  text-align: center;

  @container (width < 0.45rem) { & span { display: none } }
  @container (width < 0.95rem) { & .two-digits { display: none } }
}

.half-empty-mark {
  position: absolute;
  top: -1px;
  min-width: 2px;
  height: 100%;
  background: var(--hatching);
  mask: linear-gradient(#000, transparent 70%);
}
