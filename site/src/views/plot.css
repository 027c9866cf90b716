.plot {
  padding: 0 0 1.9rem var(--gutter);
  color: var(--muted-foreground);
  font-size: 0.75rem;

  & > .scrubber {
    height: var(--plot-height, 14rem);
    border-bottom: 1px solid var(--spacing-ink);
  }
}

.scrubber {
  position: relative;
  cursor: ew-resize;
  touch-action: pan-y;
  user-select: none;

  &:focus-visible { outline: none }
  &:focus-visible .handle { outline: 2px solid var(--ring); outline-offset: 2px }
}

svg {
  position: absolute;
  inset: 0;
  width: 100%;
  height: 100%;
  overflow: visible;

  & :global(*) { vector-effect: non-scaling-stroke }
}

.level {
  position: absolute;
  inset-inline: 0;
  border-top: 1px solid color-mix(in srgb, var(--rule) 60%, transparent);

  & span { position: absolute; right: calc(100% + 0.5rem); translate: 0 -50% }
}

.tick { position: absolute; top: calc(100% + 0.45rem); translate: -50% }
.tick.covered { opacity: 0 }

.cursor {
  position: absolute;
  bottom: 0;
  top: 0;
  border-left: 1.5px solid var(--foreground);
  translate: -50%;
}

.dot {
  position: absolute;
  width: 11px;
  height: 11px;
  border: 2px solid var(--panel);
  border-radius: 50%;
  background: var(--foreground);
  translate: calc(-50% - 0.75px) 50%;

  /* sawtooth.css works out where this is, to keep its labels clear of it. */
  & b {
    position: absolute;
    right: 0.6rem;
    bottom: 0.8rem;
    text-shadow: 0 0 3px var(--panel), 0 0 3px var(--panel), 0 0 3px var(--panel);
    color: var(--foreground);
    white-space: nowrap;
  }

  &.near-start b { right: auto; left: 0.6rem }
}

.handle {
  position: absolute;
  top: calc(100% + 0.25rem);
  padding: 0.15rem 0.55rem;
  border-radius: 1rem;
  background: var(--foreground);
  box-shadow: 0 0 0 4px var(--panel);
  color: var(--panel);
  font-weight: 600;
  translate: -50%;
}
