.growth {
  display: grid;
  grid-template-columns: auto minmax(0, 1fr);
  align-items: center;
  gap: 3px 0.75rem;
  font-size: 0.85rem;
  break-inside: avoid;
}

svg { width: 100%; height: 1.6rem; overflow: visible; border-radius: 4px; background: #f6eee2 }
rect { fill: #cfeae3 }

path {
  stroke: var(--teal);
  stroke-width: 2.5px;
  stroke-linecap: round;
  vector-effect: non-scaling-stroke;
}

#growth-cheers path { stroke: var(--coral) }

p {
  grid-column: 2;
  display: flex;
  justify-content: space-between;
  margin: 0;
  color: var(--soft-ink);
  font-size: 0.78rem;
}
