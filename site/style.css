@import "stet/look";

@palette { color: #f5b93c; gray: cool }

:root {
  --font-size: 14px;
  --font-board: ui-monospace, "SF Mono", Menlo, Consolas, "Liberation Mono", monospace;
  --night: #0a0f18;
  --panel: #121a27;
  --edge: #243044;
  --amber: #f5b93c;
  --sky: #6cc4ff;
  --mint: #5fd6a4;
  --coral: #ff7a6b;
}

/* The console is always dark, and its controls and tables take the panels' blue. */
:root:has(.console), .console {
  --background: var(--panel);
  --card: var(--panel);
  --popover: #1b2738;
  --muted: #1b2738;
  --secondary: var(--edge);
  --accent: #2c3a52;
  --border: var(--edge);
}

body { background: var(--night); font-variant-numeric: tabular-nums }

.console { max-width: 1560px; margin: 0 auto; padding: 0 16px 32px; background: none }
.top { display: flex; flex-wrap: wrap; align-items: center; gap: 8px 24px; padding: 12px 0 }
.top h1 { display: flex; align-items: center; gap: 10px; margin: 0; font-size: 1.2rem }
.top h1 svg { color: var(--amber) }

main { display: grid; grid-template-columns: minmax(0, 1fr) 300px; gap: 14px }
.full-width { grid-column: 1 / -1 }
.console > [role="tabpanel"] { margin: 0; padding: 0 }
dialog { width: 40rem }
dialog h2:focus { outline: none }
.panel h2 { margin: 0; font-size: 1rem }
.panel {
  min-width: 0;
  background: var(--panel);
  border: 1px solid var(--edge);
  border-radius: 12px;
}
.padded {
  display: grid;
  grid-template-columns: minmax(0, 1fr);
  gap: 10px;
  align-content: start;
  padding: 16px 18px;
}
.boards { display: grid; grid-template-columns: 350px minmax(0, 1fr); gap: 14px }
.arrivals { order: -1 }
.scene { position: relative }
.transport {
  display: flex;
  flex-wrap: wrap;
  justify-content: center;
  gap: 12px;
  padding: 12px 18px;
  border-top: 1px solid var(--edge);
}

@media (width < 1100px) {
  main { grid-template-columns: minmax(0, 1fr) }
}

@media (width < 1380px) {
  .boards { grid-template-columns: minmax(0, 1fr) }
  .arrivals { order: 0 }
}

@media (width < 900px) {
  .top { justify-content: space-between }
  .top > div { order: 1; margin: 0 }
}

/* A thing has the same color wherever it's shown. */
.class-standard { --tone: #dbe6f5 }
.class-xl { --tone: var(--sky) }
.class-premium { --tone: #c59bff }
.verdict-stay { --tone: var(--mint) }
.verdict-close { --tone: #b9bfa0 }
.verdict-leave { --tone: var(--coral) }
.stage-on_time, .stage-cleared { --tone: #93a3bc }
.stage-delayed, .stage-bags_late { --tone: var(--coral) }
.stage-landed { --tone: var(--sky) }
.stage-bags_out { --tone: var(--mint) }
.with-pass { --tone: var(--amber) }
.toned { color: var(--tone) }
.pass {
  margin-left: 8px;
  padding: 1px 7px;
  border-radius: 4px;
  background: var(--amber);
  color: var(--night);
  font-size: 0.75rem;
  font-weight: 700;
}

.legend {
  display: flex;
  flex-wrap: wrap;
  gap: 2px 16px;
  margin: 0;
  list-style: none;
  font-size: 0.8rem;
  color: var(--muted-foreground);
}
.legend li { display: flex; align-items: center; gap: 6px; margin: 0 }
.legend li::before {
  content: "";
  width: 14px;
  height: 8px;
  border-radius: 3px;
  background: var(--tone);
}
.legend .hollow::before {
  width: 9px;
  height: 13px;
  background: none;
  border: 1px dashed var(--tone);
}
.legend .square::before { width: 9px; height: 13px; opacity: 0.6 }

/* These are shared by the drawings. */
.building { fill: #151f2e; stroke: #34425a }
.place-name { fill: #93a3bc; font-size: 11px; font-weight: 700; letter-spacing: 0.1em }
.caption { fill: #93a3bc; font-size: 11px }
.middle { text-anchor: middle }
