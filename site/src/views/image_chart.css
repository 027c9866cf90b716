.image-chart {
  display: grid;
  grid-template-columns: minmax(0, 1fr);
  gap: 0.75rem;
  padding-top: 1rem;
  border-top: 1px solid var(--rule);
}

.heading {
  display: flex;
  flex-wrap: wrap;
  align-items: center;
  justify-content: space-between;
  gap: 0.5rem 1rem;
}

polyline { fill: none; stroke-linecap: round; stroke-linejoin: round }

.waste { fill: var(--images); fill-opacity: 0.15 }
.needs { stroke: var(--cards); stroke-width: 1.5 }
.gets { stroke: var(--images); stroke-width: 2 }

.expected {
  position: absolute;
  width: 9px;
  height: 9px;
  border: 1px solid var(--panel);
  background: var(--foreground);
  rotate: 45deg;
  translate: -50% 50%;
}
