.closing {
  position: absolute;
  inset: 0;
  display: grid;
  place-content: center;
  justify-items: center;
  gap: 20px;
  padding: 12px;
  text-align: center;
  background: rgb(10 15 24 / 0.85);
  backdrop-filter: blur(3px);
}
h3 { margin: 0; font-size: 1.6rem }
ul {
  display: flex;
  flex-wrap: wrap;
  justify-content: center;
  gap: 12px 24px;
  margin: 0;
  padding: 0;
  list-style: none;
}
li { width: 130px; margin: 0 }
b { display: block; font-size: 1.8rem; color: var(--amber) }
