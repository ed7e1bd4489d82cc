.desk { display: grid; align-content: center; gap: 0.4rem; min-height: 10.5rem; padding: 0.75rem 1.5rem 1rem; }

.notice { display: flex; flex-wrap: wrap; align-items: center; justify-content: space-between; gap: 0.75rem 1.5rem; }
.notice div { flex: 1 1 20rem; }
.notice h2 { margin: 0 0 0.35rem; font-size: 1.45rem; }
.notice p { margin: 0; color: var(--muted-foreground); }
.notice button { min-width: 8rem; height: 3.25rem; font-size: 1.1rem; }

@media (max-width: 40rem) {
  .desk { padding-inline: 0.75rem; }
  .notice button { flex: 1; }
}
