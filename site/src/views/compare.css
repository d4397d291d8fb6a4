section { gap: 18px }
select { width: auto }
.differences {
  display: grid;
  grid-template-columns: repeat(auto-fit, minmax(135px, 1fr));
  gap: 10px;
  margin: 0;
}
.differences div {
  display: block;
  padding: 12px 14px;
  border-radius: 10px;
  background: var(--muted);
}
dt { font-size: 0.8rem; color: var(--muted-foreground) }
dd { margin: 0 }
.amount { font-size: 1.55rem; font-weight: 700 }
.trend-better { --tone: var(--mint) }
.trend-worse { --tone: var(--coral) }
.trend-same { --tone: var(--muted-foreground) }

figure { display: block; margin: 0 12px }
figcaption strong { margin-right: 8px; color: var(--foreground) }
svg { display: block; width: 100%; height: 140px }
path {
  fill: var(--tone);
  fill-opacity: 0.25;
  stroke: var(--tone);
  vector-effect: non-scaling-stroke;
}
.ours { --tone: var(--amber) }
.rival { --tone: var(--sky) }
.limit { --tone: var(--coral); stroke-dasharray: 5 4 }
