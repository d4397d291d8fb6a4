.name { display: block }
.changes { display: block; white-space: normal }
.score { display: inline-grid; justify-items: end; gap: 3px; width: 90px }
.bar { height: 4px; border-radius: 2px; background: #5b6d89 }
.best { color: var(--mint); font-weight: 700 }
.best .bar { background: var(--mint) }
