aside {
  display: grid;
  grid-template-columns: repeat(auto-fit, minmax(240px, 1fr));
  gap: 24px;
  align-content: start;
  padding: 16px 18px;
}
aside > button, aside > small { grid-column: 1 / -1 }
.group { display: grid; gap: 16px; align-content: start }
.setting { display: grid; grid-template-columns: 1fr auto; gap: 0 8px }
.slider, .setting small { grid-column: 1 / -1 }
.setting strong { color: var(--amber) }
.slider :global(input) { display: block; width: 100%; margin: 0 }

/* The rules come beside a screen's first panel, or straight after it if there's no room. */
aside { grid-area: 1 / 2 }

@media (width < 1100px) {
  aside { grid-area: 2 / 1 }
}
