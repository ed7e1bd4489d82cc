.time-left { position: absolute; top: 0; margin: 0; font-weight: 700; font-variant-numeric: tabular-nums; line-height: 1.5rem; text-align: center; }

/* This takes spare room beside the fields' labels, so nothing moves as the call falls due. */
.at-fields { right: 0; width: 8rem; color: var(--primary-text); }

/* This is over the crowd, between the shouts and the board, both of which a learner has to read. */
.at-lawn { left: 50%; width: 6.5rem; border-radius: 1rem; background: var(--ink); color: #fff; translate: -50%; pointer-events: none; }

@media (max-width: 50rem) {
  .at-fields { right: calc(50% + 0.5rem); width: auto; font-size: 0.9rem; }
}
