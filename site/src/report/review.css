.review { display: grid; grid-template-columns: repeat(auto-fit, minmax(min(22rem, 100%), 1fr)); align-items: center; gap: 0.75rem 1.5rem; }

h3 { display: flex; align-items: center; gap: 0.5rem; margin: 0 0 0.3rem; font-size: 1.25rem; line-height: 1.2; }
p { margin: 0.15rem 0; font-size: 0.95rem; line-height: 1.35; }
.called, .time, .unrecorded { color: var(--muted-foreground); }
.time.late { color: var(--slow); font-weight: 700; }
.truth { color: var(--clean); font-weight: 700; }
del { color: var(--slip); }

.replay { margin: 0; padding: 0.4rem 0.75rem; border-radius: var(--radius); background: var(--muted); font-size: 0.85rem; list-style: none; }
.replay li { display: flex; flex-wrap: wrap; justify-content: space-between; gap: 0 0.75rem; margin: 0; padding: 0.15rem 0; }
.replay li + li { border-top: 1px solid var(--border); }
.from { color: var(--muted-foreground); }
.ruling { margin-left: auto; font-variant-numeric: tabular-nums; }
.rejected .ruling { color: var(--slip); font-weight: 600; }
