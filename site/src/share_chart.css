.chart {
  display: grid;
  grid-template-columns: auto minmax(0, 1fr);
  gap: 0.4rem 0.5rem;
  margin: 0.5rem 0 1.5rem;
  color: var(--muted-foreground);
  font-size: 0.75rem;
}
.scale { display: grid; align-content: space-between; margin-block: -0.6em; text-align: end }
figcaption { display: flex; grid-column: 2; justify-content: space-between; margin: 0; font-size: inherit }

.plot { position: relative; height: 16rem; overflow: hidden; border-radius: 6px }
svg { display: block; width: 100%; height: 100% }
.area { fill: color-mix(in oklab, var(--side) 22%, var(--card)) }
.area.grower { fill: color-mix(in oklab, var(--side) 38%, var(--card)) }
.edge { fill: none; stroke: var(--side); stroke-width: 2.5; vector-effect: non-scaling-stroke }

.year {
  position: absolute;
  inset-block: 0;
  padding: 0.2rem;
  border-left: 1px solid color-mix(in oklab, var(--card) 60%, transparent);
  color: var(--foreground);
}
.minimum { position: absolute; inset-inline: 0; border-bottom: 1px dashed var(--foreground) }
.minimum b { position: absolute; padding: 0.15rem 0.4rem; color: var(--foreground); font-weight: 500 }
