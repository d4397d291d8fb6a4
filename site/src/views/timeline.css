.timeline { flex: 1 1 300px; min-width: 0; padding-inline: 12px }
.row { gap: 2px 16px }
.chart { position: relative; height: 74px; margin-top: 4px; border-bottom: 1px solid var(--edge) }
.chart:has(:focus-visible) { outline: 2px solid var(--ring); outline-offset: 2px }
svg { display: block; width: 100%; height: 100% }
path { fill: none; stroke: var(--tone); stroke-width: 2; vector-effect: non-scaling-stroke }
rect { fill: var(--tone) }
.forecast { --tone: var(--sky) }
.request { --tone: #5b6d89 }
.playhead { --tone: var(--amber) }

/* The slider lies unseen over the chart. Its thumb has no width, so that the two line up. */
.scrubber {
  position: absolute;
  inset: 0;
  width: 100%;
  height: 100%;
  margin: 0;
  padding: 0;
  opacity: 0;
  appearance: none;
  cursor: ew-resize;
}
.scrubber::-webkit-slider-thumb { appearance: none; width: 1px; height: 74px; border: 0 }
.scrubber::-moz-range-thumb { width: 1px; border: 0 }

.hours {
  display: flex;
  justify-content: space-between;
  font-size: 0.75rem;
  color: var(--muted-foreground);
}
.hours span { display: flex; justify-content: center; width: 0; white-space: nowrap }
