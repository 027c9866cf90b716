.tooth {
  color: var(--cards);

  &.with-sidebar { color: var(--sidebar-ink) }
  & polygon { fill: currentColor; fill-opacity: 0.13; transition: fill-opacity 0.15s }
  &.current polygon { fill-opacity: 0.32 }

  & polyline {
    fill: none;
    stroke: currentColor;
    stroke-width: 2;
    stroke-linecap: round;
    stroke-linejoin: round;
  }
}

.limit {
  position: absolute;
  min-width: 2px;
  border-top: 1px dashed var(--spacing-ink);

  & small {
    position: absolute;
    bottom: 0;
    left: 0.25rem;
    text-shadow: 0 0 3px var(--panel), 0 0 3px var(--panel), 0 0 3px var(--panel);
    font-size: inherit;
  }

  &.over { border-color: transparent }
  &.over small { top: 0 }
  &.over.min small { top: 1rem }
}

.tier-mark {
  position: absolute;
  top: -1rem;
  bottom: 0;

  &.starts { border-left: 1px solid var(--spacing-ink) }
  &.current { color: var(--foreground) }
  & b { display: block; padding-left: 0.25rem; line-height: 1; font-weight: 600 }
}

/* In a narrow tier, the words go first and then the figures, so that they don't run into the next. */
.limit, .tier-mark { container-type: inline-size; white-space: nowrap }

@container (width < 4.5rem) { .over .word { display: none } }
@container (width < 3.25rem) { .word { display: none } }
@container (width < 1.5rem) { .limit small { display: none } }
@container (width < 0.6rem) { .tier-mark b { display: none } }

.count {
  position: absolute;
  bottom: 0;
  container-type: inline-size;
  color: var(--foreground);
  font-weight: 600;
  text-align: center;

  @container (width < 0.45rem) { & span { display: none } }
  @container (width < 0.95rem) { & .two-digits { display: none } }
}

.half-empty-mark {
  position: absolute;
  top: -1px;
  min-width: 2px;
  height: 100%;
  background: var(--hatching);
  mask: linear-gradient(#000, transparent 70%);
}
