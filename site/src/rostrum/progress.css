.progress {
  position: absolute;
  top: 0.6rem;
  right: 0.6rem;
  display: flex;
  gap: clamp(2px, 0.5vw, 5px);
  align-items: center;
  height: 1.5rem;
  padding-inline: 0.6rem;
  border-radius: 1rem;
  background: rgb(255 253 246 / 0.9);
}

i { width: clamp(8px, 1.2vw, 11px); aspect-ratio: 1; border: 1px solid #8b968f; border-radius: 50%; }
.now { border: 2px solid var(--ink); }
.done { border: 0; background: #5d6b63; }
.clean { border: 0; background: #25794f; }
/* A slow call is an hourglass, as it is under the chart. */
.slow { border-radius: 0; background: #8f6200; clip-path: polygon(0 0, 100% 0, 60% 50%, 100% 100%, 0 100%, 40% 50%); }
.slip { border: 0; border-radius: 1px; background: var(--auction-red); rotate: 45deg; scale: 0.9; }
