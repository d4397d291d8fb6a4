@import "stet/look";

@palette { color: #f5b93c; gray: cool }

:root {
  --font-size: 14px;
  --font-board: ui-monospace, "SF Mono", Menlo, Consolas, "Liberation Mono", monospace;
  --night: #0a0f18;
  --panel: #121a27;
  --edge: #243044;
  --amber: #f5b93c;
  --sky: #6cc4ff;
  --mint: #5fd6a4;
  --coral: #ff7a6b;
}

body { background: var(--night); font-variant-numeric: tabular-nums }

.console { max-width: 1560px; margin: 0 auto; padding: 0 16px 32px; background: none }
.top { display: flex; flex-wrap: wrap; align-items: center; gap: 8px 24px; padding: 12px 0 }
.top h1 { display: flex; align-items: center; gap: 10px; margin: 0; font-size: 1.2rem }
.top h1 svg { color: var(--amber) }

.panel { min-width: 0; background: var(--panel); border: 1px solid var(--edge); border-radius: 12px }
