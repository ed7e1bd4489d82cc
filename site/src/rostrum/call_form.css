form {
  position: relative;
  display: grid;
  grid-template-columns: minmax(0, 1fr) minmax(0, 2.2fr) minmax(0, 1fr) auto;
  align-items: start;
  gap: 0.5rem 1.25rem;
  max-width: none;
}
form[hidden] { display: none; }

fieldset { display: block; min-width: 0; margin: 0; padding: 0; border: 0; }
legend, .price > span { margin: 0; padding: 0; font-size: 0.9rem; font-weight: 600; line-height: 1.5rem; }
small { display: block; margin-top: 0.2rem; font-size: 0.8rem; }
small:not(.danger) { color: var(--muted-foreground); }
small b { color: var(--foreground); }

.price { gap: 0; }
.price input { width: 100%; height: 3.25rem; font-size: 1.5rem; font-weight: 700; }

.paddles { display: grid; grid-template-columns: repeat(6, minmax(0, 1fr)); gap: 0.3rem; }
.paddle {
  position: relative;
  display: grid;
  grid-template-columns: none;
  place-content: center;
  justify-items: center;
  gap: 0;
  height: 3.25rem;
  border: 1px solid var(--input);
  border-radius: var(--radius);
  line-height: 1.15;
}
.paddle input { position: absolute; inset: 0; width: 100%; height: 100%; margin: 0; opacity: 0; cursor: pointer; }
.paddle b { font-size: 1.2rem; }
.paddle span { font-size: 0.75rem; }
.paddle:hover { background: var(--muted); }
.paddle:has(:checked) { border-color: var(--primary); background: var(--primary); color: var(--primary-foreground); }
.paddle:has(:focus-visible) { outline: 2px solid var(--ring); outline-offset: 2px; }

.buttons { display: grid; justify-items: center; gap: 0.2rem; padding-top: 1.5rem; }
.buttons .primary { width: 8rem; height: 3.25rem; font-size: 1.1rem; }
.buttons .link { font-size: 0.8rem; }

@media (max-width: 50rem) {
  form { grid-template-columns: repeat(2, minmax(0, 1fr)); gap: 0.25rem 0.75rem; }
  .key-hint { display: none; }
  fieldset { grid-area: 2 / 1 / auto / -1; }
  .price input, .paddle, .buttons .primary { height: 2.75rem; }
  .buttons { grid-column: 1 / -1; grid-template-columns: 1fr auto; align-items: center; gap: 1rem; padding-top: 0.5rem; }
  .buttons .primary { width: 100%; }
}
