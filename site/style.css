@import "stet/look";

@palette { color: #1f6b4c; gray: warm }

:root {
  --font-heading: Georgia, "Iowan Old Style", "Times New Roman", serif;
  --font-size: 1rem;
  --background: light-dark(#f6f1e5, #141916);
  --card: light-dark(#fff, #1d2420);
  --muted: light-dark(#f3f1ea, #28302b);

  /* The lawn is in daylight in dark mode too, so what's drawn on it has fixed colors. */
  --ink: #1d2a23;
  --auction-red: #c5352b;

  --clean: light-dark(#25794f, #62c592);
  --slow: light-dark(#8f6200, #e9c25b);
  --slip: light-dark(#c5352b, #ff8c80);
}


h2, h3 { font-family: var(--font-heading); }

.page { display: grid; grid-template-columns: minmax(0, 1fr); gap: 1rem; max-width: 72rem; margin-inline: auto; padding: 0.75rem 1.25rem 3rem; }

main { display: grid; grid-template-columns: minmax(0, 1fr); gap: 1.5rem; outline: none; }

.masthead { display: flex; align-items: center; gap: 0.25rem; }
.masthead h1 { display: flex; align-items: center; gap: 0.5rem; margin: 0 auto 0 0; font-size: 1.4rem; }
.masthead h1 svg { color: var(--slip); }

.panel {
  overflow: hidden;
  border: 1px solid var(--border);
  border-radius: 1rem;
  background: var(--card);
  box-shadow: 0 6px 24px rgb(50 40 10 / 0.07);
}

/* A heading and its text, beside the controls that start an auction. */
.lead { display: grid; grid-template-columns: repeat(auto-fit, minmax(min(26rem, 100%), 1fr)); align-items: center; gap: 1rem 2.5rem; padding: 1.5rem; }
.lead h2 { margin: 0 0 0.5rem; font-size: clamp(1.4rem, 3vw, 1.9rem); line-height: 1.15; outline: none; }
.lead p { margin: 0; color: var(--muted-foreground); }

.situation-step_change { --situation: light-dark(#2467b3, #82b6f2); }
.situation-rejection { --situation: light-dark(#8a46b0, #cf9df0); }
.situation-crossing { --situation: light-dark(#a35f00, #f0b555); }
.situation-plain { --situation: light-dark(#5d6b63, #aab8b0); }

.situation-icon {
  display: inline-grid;
  flex: none;
  place-items: center;
  width: 1.9rem;
  height: 1.9rem;
  border-radius: 50%;
  background: color-mix(in srgb, var(--situation) 16%, transparent);
  color: var(--situation);
}
.situation-icon svg { width: 1.05rem; height: 1.05rem; }

@media (max-width: 40rem) {
  .page { gap: 0.6rem; padding: 0.5rem 0.5rem 2rem; }
  .masthead h1 { font-size: 1.1rem; }
  .masthead button { padding-inline: 0.5rem; }
  .lead { padding: 1rem 0.75rem; }
}
