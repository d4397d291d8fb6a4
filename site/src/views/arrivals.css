.lands { font: 700 1rem var(--font-board); color: var(--amber) }
small { display: block }
