.house-rules { width: 40rem; max-width: calc(100vw - 1rem); }

h2 { margin: 0 0 0.4rem; font-size: 1.45rem; outline: none; }
h3 { margin: 0.9rem 0 0.3rem; color: var(--primary-text); font-size: 1.05rem; }
p, dl, dd { margin: 0; font-size: 0.95rem; }
dl { display: grid; grid-template-columns: none; gap: 0.2rem; }
dl div { display: grid; grid-template-columns: minmax(0, 1fr) minmax(0, 2.3fr); gap: 0.75rem; }
dt { color: var(--foreground); font-size: inherit; font-weight: 600; }
.limits { margin-top: 0.4rem; }
