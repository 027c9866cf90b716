.tooth {
  color: var(--cards);

  &.with-sidebar { color: var(--sidebar-ink) }
  & polygon { fill: currentColor; fill-opacity: 0.13; transition: fill-opacity 0.15s }
  &.current polygon { fill-opacity: 0.32 }

  & polyline {
    fill: none;
    stroke: currentColor;
    stroke-width: 2;
    stroke-linecap: round;
    stroke-linejoin: round;
  }
}

.limit {
  position: absolute;
  min-width: 2px;
  border-top: 1px dashed var(--spacing-ink);

  & small {
    position: absolute;
    bottom: 0;
    left: 0.25rem;
    text-shadow: 0 0 3px var(--panel), 0 0 3px var(--panel), 0 0 3px var(--panel);
  }

  &.over { border-color: transparent }
  &.over small { top: 0; bottom: auto }
  &.over.min small { top: 1rem }
}

/* A limit's label gives way to the card's width. The two boxes are worked out from the start of the
   limit's line, taking a letter as 1ch, and the label has no size while they overlap. */
.limit small {
  --word: 4ch;
  --arrow: 0ch;
  --label-bottom: 0px;
  --label-right: calc(0.25rem + var(--word) + var(--digits) * 1ch + var(--arrow));

  --value-width: calc((var(--dot-digits) + 3) * 1ch);
  --value-left: calc(var(--dot-along) * 100cqw - 0.4rem - var(--value-width));
  --value-bottom: calc(var(--dot-above) * var(--plot-height, 14rem) + 0.6rem);

  --clearance: max(
    var(--value-left) - var(--label-right),
    0.25rem - var(--value-left) - var(--value-width),
    var(--value-bottom) - var(--label-bottom) - 1lh,
    var(--label-bottom) - var(--value-bottom) - 1lh
  );

  font-size: clamp(0px, (var(--clearance) - 2px) * 1e6, 1em);

  &.near-start { --value-left: calc(var(--dot-along) * 100cqw + 0.4rem) }
  .over & { --arrow: 2.5ch; --label-bottom: -1lh }
  .over.min & { --label-bottom: calc(-1rem - 1lh) }
}

.tier-mark {
  position: absolute;
  top: -1rem;
  bottom: 0;

  &.starts { border-left: 1px solid var(--spacing-ink) }
  &.current { color: var(--foreground) }
  & b { display: block; padding-left: 0.25rem; line-height: 1; font-weight: 600 }
}

/* In a narrow tier, the words go first and then the figures, so that they don't run into the next. */
.limit, .tier-mark { container-type: inline-size; white-space: nowrap }

@container (width < 4.5rem) { .over .word { display: none } .limit.over small { --word: 0ch } }
@container (width < 3.25rem) { .word { display: none } .limit small { --word: 0ch } }
@container (width < 1.5rem) { .limit small { display: none } }
@container (width < 0.6rem) { .tier-mark b { display: none } }

.count {
  position: absolute;
  bottom: 0;
  container-type: inline-size;
  color: var(--foreground);
  font-weight: 600;
  text-align: center;

  @container (width < 0.45rem) { & span { display: none } }
  @container (width < 0.95rem) { & .two-digits { display: none } }
}

.half-empty-mark {
  position: absolute;
  top: -1px;
  min-width: 2px;
  height: 100%;
  background: var(--hatching);
  mask: linear-gradient(#000, transparent 70%);
}
