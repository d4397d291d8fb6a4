.map {
  overflow-x: auto;
  background: radial-gradient(ellipse at 30% 55%, #15222e, #0b131d 75%);
  border-block: 1px solid var(--edge);
}
svg { display: block; width: 100%; min-width: 760px; user-select: none }
.placed { transition: transform var(--glide) linear }

.verge, .road, .center-line, .windows { fill: none; stroke-linejoin: round }
.verge { stroke: #34425a; stroke-width: 26 }
.road { stroke: #1e2939; stroke-width: 23 }
.center-line { stroke: #46566f; stroke-dasharray: 6 9 }
.pavement { fill: #1e2939 }
.windows { stroke: #f5d68c; stroke-width: 4; stroke-dasharray: 5 4 5 13 5 4; opacity: 0.55 }
.space { fill: none; stroke: #8494ad }
.count { fill: var(--muted-foreground); font-size: 20px; font-weight: 700 }
.feeder .space { stroke: #46566f }
.feeder .count { font-size: 16px }
.crowded .count { fill: var(--coral) }

.vacant { fill: none; stroke: #253145 }
.kept { fill: var(--tone); fill-opacity: 0.32; stroke: var(--tone); stroke-opacity: 0.5 }
.held { stroke: var(--amber); stroke-opacity: 1; stroke-width: 1.5; stroke-dasharray: 3 2.5 }

.car { cursor: pointer }
.car:hover .body { stroke: white; stroke-width: 2.5 }
.callout { fill: white; pointer-events: none }
.callout circle { fill: none; stroke: white; stroke-width: 2 }
.callout text { fill: var(--night); font-size: 12px; font-weight: 700 }
.body { fill: var(--tone); stroke: var(--night); stroke-width: 0.8 }
.glass { fill: #101826 }
small { padding: 8px 18px 0 }
.legend { padding: 8px 18px }

@media (prefers-reduced-motion: reduce) {
  .placed { transition: none }
}
