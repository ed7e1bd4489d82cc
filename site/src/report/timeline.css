.timeline { --axis: 3rem; padding: 1.25rem 1.5rem; }

header { display: flex; flex-wrap: wrap; align-items: center; justify-content: space-between; gap: 0.5rem 1rem; }
h2 { margin: 0; font-size: 1.45rem; }
.legend { display: flex; flex-wrap: wrap; gap: 0.25rem 1rem; margin: 0; padding: 0; font-size: 0.85rem; list-style: none; }
.legend li { display: flex; align-items: center; gap: 0.35rem; margin: 0; }

.chart { position: relative; display: flex; height: 15rem; margin: 1.5rem 0 0 var(--axis); }
.chart > svg { position: absolute; width: 100%; height: 100%; overflow: visible; }

.band { flex: 1; }
.band.selected { background: var(--muted); }
.band.slip { background: color-mix(in srgb, var(--slip) 9%, transparent); }
.band.slip.selected { background: color-mix(in srgb, var(--slip) 20%, transparent); }

.rule { position: absolute; inset-inline: 0; border-top: 1px solid var(--border); }
.rule span { position: absolute; right: calc(100% + 0.5rem); color: var(--muted-foreground); font-size: 0.75rem; translate: 0 -50%; }

.staircase { fill: none; stroke: var(--primary-text); stroke-width: 2.5; stroke-linejoin: round; vector-effect: non-scaling-stroke; }

/* A marker keeps within its own burst's band, and shrinks to fit it, so it can't cover the next. */
.marker {
  --band: calc(100% / var(--bursts));
  --size: min(1.9rem, var(--band) - 2px);
  --inset: calc(var(--size) / 2 + 1px);
  position: absolute;
  left: clamp(var(--band) * var(--burst) + var(--inset), var(--x), var(--band) * (var(--burst) + 1) - var(--inset));
  width: var(--size);
  aspect-ratio: 1;
  border-radius: 50%;
  background: var(--card);
  transform: translate(-50%, -50%);
}
.marker :global(.situation-icon) { position: absolute; inset: 0; width: auto; height: auto; }

.bursts { display: flex; gap: 0; margin: 0 0 0 var(--axis); }
.bursts :global([role="tab"]) { flex: 1 1 0; justify-content: center; min-width: 0; height: auto; margin: 0; padding: 1rem 0 0.5rem; }
.burst { display: flex; align-items: center; gap: 0 0.2rem; color: var(--clean); font-weight: 700; }
.burst.slow { color: var(--slow); }
.burst.slip { color: var(--slip); }

.opened { display: grid; align-content: center; min-height: 9.5rem; margin: 0; padding: 1rem 0 0; }

@media (max-width: 40rem) {
  .timeline { --axis: 2.4rem; padding: 1rem 0.75rem; }
  .chart { height: 12rem; }
  .rule span { right: calc(100% + 0.25rem); }
  .marker { --size: min(1.4rem, var(--band) - 2px); }
  .marker :global(svg) { width: 0.8rem; height: 0.8rem; }
  .burst { flex-direction: column; }
}
