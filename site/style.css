@import "stet/look";

@palette { color: #0f766e; gray: warm }

/* Each thing has one color, in the sketch, the charts and the words alike. */
:root {
  --radius: 8px;
  --font-size: 15px;
  --font-heading: "Iowan Old Style", Charter, "Bitstream Charter", Georgia, serif;

  --paper: #f5f2ea;
  --panel: #fffefb;
  --rule: #e4dfd3;
  --cards: #0f766e;
  --sidebar-ink: #6d4bc4;
  --spacing-ink: #8a8374;
  --caution: #b45309;
  --images: #be2f63;
  --hatching: repeating-linear-gradient(
    135deg, color-mix(in srgb, var(--caution) 30%, transparent) 0 2px, transparent 0 6px
  );
  --picture-lightness: 0.92;
  --icon-lightness: 0.48;

  background: var(--paper);
  scroll-padding-top: 3.25rem;

  @media screen and (prefers-color-scheme: dark) {
    --paper: #151412;
    --panel: #1e1d1a;
    --rule: #36342e;
    --cards: #4fd1c0;
    --sidebar-ink: #b49cf5;
    --spacing-ink: #8f897c;
    --caution: #f5b04c;
    --images: #f78fb3;
    --picture-lightness: 0.36;
    --icon-lightness: 0.82;
  }
}

body {
  background: none;
  font-variant-numeric: tabular-nums;
}

.panel {
  display: grid;
  grid-template-columns: minmax(0, 1fr);
  align-content: start;
  gap: 1rem;
  padding: 1.25rem 1.5rem;
  border: 1px solid var(--rule);
  border-radius: 14px;
  background: var(--panel);

  & > header {
    display: flex;
    flex-wrap: wrap;
    align-items: center;
    justify-content: space-between;
    gap: 0.5rem 1.5rem;
  }

  & .segmented { flex-wrap: wrap; max-width: 100%; height: auto }
  & > header > * { max-width: 100% }
  & h2 { font-size: 1.3rem }
  & h3 { font: 600 0.95rem var(--font-sans) }

  @media (width < 40rem) { padding: 1rem }
}

.key {
  display: flex;
  flex-wrap: wrap;
  gap: 0.25rem 1.25rem;
  margin: 0;
  padding: 0;
  color: var(--muted-foreground);
  font-size: 0.8rem;
  list-style: none;

  & li::before {
    content: "";
    display: inline-block;
    width: 0.7rem;
    height: 0.7rem;
    margin-right: 0.4rem;
    border-radius: 3px;
    background: var(--swatch);
    vertical-align: -1px;
  }
}

.panel tr { --row-background: var(--panel) }
.panel tr:has([aria-current="true"]) { --row-background: color-mix(in srgb, var(--cards) 10%, var(--panel)) }
.panel td { height: auto; padding-block: 0.3rem }
