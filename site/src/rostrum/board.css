.board {
  display: grid;
  grid-template-columns: 1.35fr 1fr 1fr 1.35fr;
  gap: 0;
  margin: 0;
  padding: 0.55rem 0;
  background: #173a2c;
  color: #fffdf6;
  text-align: center;
}
.board div + div { border-left: 1px solid rgb(255 255 255 / 0.15); }

dt { color: #b5d2c2; font-size: 0.75rem; }
dd { margin: 0; font-size: clamp(1rem, 2.6vw, 1.6rem); font-weight: 700; font-variant-numeric: tabular-nums; line-height: 1.2; }
dd.blank { color: #7fa692; }
