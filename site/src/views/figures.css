.figures {
  display: grid;
  grid-template-columns: repeat(4, 1fr);
  gap: 12px;
  margin: 0;
  padding: 12px 18px;
}
.figures div { display: block }
dt, .note { color: var(--muted-foreground); font-size: 0.8rem }
dd { margin: 0 }
.figure { font-size: 1.55rem; font-weight: 700; line-height: 1.25 }

@media (width < 700px) {
  .figures { grid-template-columns: 1fr 1fr }
}
