.playback { display: grid; gap: 8px; align-content: center; width: 160px; flex: none }
.clock { margin: 0; text-align: center; line-height: 1 }
.clock time { font: 700 2rem var(--font-board); color: var(--amber) }
.clock small { margin-left: 4px; color: var(--muted-foreground) }
.segmented { display: flex; width: 100% }
.segmented button { flex: 1; padding-inline: 4px }
select { width: auto }
