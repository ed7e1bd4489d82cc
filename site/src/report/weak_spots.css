.weak-spots { display: grid; gap: 0.75rem; }

header { display: flex; flex-wrap: wrap; align-items: end; justify-content: space-between; gap: 0.25rem 1rem; padding-inline: 0.25rem; }
h2 { margin: 0; font-size: 1.45rem; }
p { margin: 0; }

.cards { display: grid; grid-template-columns: repeat(4, minmax(0, 1fr)); gap: 0.75rem; margin: 0; padding: 0; list-style: none; }
.cards li { display: flex; flex-direction: column; gap: 0.5rem; margin: 0; padding: 1rem; font-size: 0.9rem; }
.cards .weakest { border-color: var(--situation); box-shadow: 0 0 0 1px var(--situation); }

h3 { display: flex; align-items: center; gap: 0.5rem; margin: 0; font-size: 1.05rem; line-height: 1.2; }
.rate, .losses, .times { color: var(--muted-foreground); }
.times b { color: var(--foreground); white-space: nowrap; }
.rate b { margin-right: 0.25rem; color: var(--foreground); font-size: 1.9rem; line-height: 1; }

/* A slip is tall, and a slow call is middling and hollow, so they differ by more than their color. */
.calls { display: grid; grid-template-columns: repeat(20, 1fr); align-items: end; gap: 2px; height: 1.2rem; border-bottom: 1px solid var(--border); }
.calls i { height: 40%; border-radius: 2px 2px 0 0; background: var(--clean); }
.calls .slow { height: 70%; border: 2px solid var(--slow); border-bottom: 0; background: none; }
.calls .slip { height: 100%; background: var(--slip); }

.share { margin-top: auto; padding-top: 0.25rem; font-size: 0.85rem; }
.share b { color: var(--situation); white-space: nowrap; }

@media (max-width: 56rem) {
  .cards { grid-template-columns: repeat(2, minmax(0, 1fr)); gap: 0.5rem; }
  .cards li { padding: 0.75rem; }
  .rate b { display: block; }
}
