path { fill: none }
.runway { stroke: #1e2939; stroke-width: 32 }
.taxiway { stroke: #182231; stroke-width: 18; stroke-linecap: round }
.runway-line { stroke: #66758d; stroke-width: 1.5; stroke-dasharray: 22 16 }
.threshold { stroke: #66758d; stroke-width: 26; stroke-dasharray: 2.5 3 }
.runway-lights {
  stroke: #ffe6a8;
  stroke-width: 2.5;
  stroke-linecap: round;
  stroke-dasharray: 0 29.5;
  opacity: 0.75;
}
.lead-in { stroke: var(--amber); opacity: 0.25 }
.plane { fill: #c6d3e6; stroke: var(--night) }

.hall { fill: #1b2738 }
.sidewalk { fill: #2a374b }
.belt { fill: #34425a; stroke: #101826; stroke-width: 7 }
.bags { fill: none; stroke: #d99a62; stroke-width: 4; stroke-dasharray: 5 4 3 7 }
.code { fill: var(--foreground); font: 700 11px var(--font-board) }
.stage { fill: var(--tone); font-size: 10px }
.passenger { fill: #dbe6f5 }
.rider { fill: var(--tone) }
