.starter { display: grid; gap: 0.6rem; }

fieldset { display: grid; grid-template-columns: repeat(3, minmax(0, 1fr)); gap: 0.4rem; min-width: 0; margin: 0; padding: 0; border: 0; }

fieldset label {
  position: relative;
  display: block;
  padding: 0.5rem 0.65rem;
  border: 1px solid var(--input);
  border-radius: var(--radius);
  line-height: 1.25;
}
fieldset label:hover { background: var(--muted); }
fieldset label:has(:checked) { border-color: var(--primary-text); background: color-mix(in srgb, var(--primary) 12%, transparent); box-shadow: 0 0 0 1px var(--primary-text); }
fieldset label:has(:focus-visible) { outline: 2px solid var(--ring); outline-offset: 3px; }

fieldset input { position: absolute; inset: 0; width: 100%; height: 100%; margin: 0; opacity: 0; cursor: pointer; }
small { display: block; color: var(--muted-foreground); font-size: 0.78rem; }

.switches { display: grid; grid-template-columns: repeat(auto-fit, minmax(10rem, 1fr)); align-items: start; gap: 0.25rem 0.75rem; }
.switch { display: grid; grid-template-columns: auto minmax(0, 1fr); align-items: center; gap: 0 0.5rem; padding-block: 0.25rem; }
.switch input { grid-area: 1 / 1; margin: 0; }
.switch b { grid-area: 1 / 2; }
.switch small { grid-area: 2 / 2; line-height: 1.25; }

button { width: 100%; height: 3.25rem; font-size: 1.1rem; }
