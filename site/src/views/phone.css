.phone {
  display: flex;
  flex-direction: column;
  gap: 10px;
  width: 300px;
  min-height: 524px;
  align-self: start;
  justify-self: center;
  padding: 10px 18px 16px;
  background: #05080d;
  border: 5px solid #2c384c;
  border-radius: 34px;
}
p, h2, dl, dd { margin: 0 }
h2 { font-size: 1.2rem }
h2 small { font-size: 0.85rem; font-weight: 400 }
.top-bar {
  display: flex;
  justify-content: space-between;
  font-size: 0.75rem;
  color: var(--muted-foreground);
}
.message { padding: 8px 12px; background: #1b2738; border-radius: 12px 12px 12px 3px }
.quote { display: grid }
.quote strong { font-size: 2rem; line-height: 1.15 }
.ahead { display: grid; grid-template-columns: 1fr auto; gap: 1px 0; font-size: 0.85rem }
.ahead dd { text-align: right }
.ahead .total {
  margin-top: 3px;
  padding-top: 3px;
  border-top: 1px solid var(--edge);
  color: var(--foreground);
  font-weight: 700;
}
.advice {
  display: grid;
  padding: 10px 12px;
  border-radius: 12px;
  background: color-mix(in srgb, var(--tone) 14%, transparent);
}
.advice span { font-size: 0.8rem }
.foot { margin-top: auto; text-align: center }
