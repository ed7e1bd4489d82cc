.prompt { margin: 0; font: italic 1.15rem var(--font-heading); }
.prompt.clean { color: var(--clean); font-weight: 700; }
.prompt .time, .prompt .unrecorded { color: var(--muted-foreground); font-weight: 400; }
.prompt .time.slow { color: var(--slow); font-weight: 700; }
