.lawn {
  position: relative;
  display: grid;
  grid-template-rows: 1fr auto;
  min-height: clamp(20rem, min(56dvh, 44vw), 30rem);
  padding: 2.3rem 10% 0.6rem;
  overflow: hidden;
  color: var(--ink);
}

.address, .sticker { position: absolute; margin: 0; }
.address { top: 0.6rem; left: 0.6rem; padding: 0.15rem 0.65rem; border-radius: 1rem; background: rgb(255 253 246 / 0.9); font-size: 0.8rem; font-weight: 600; }
.sticker {
  top: 20%;
  left: 50%;
  padding: 0.05em 0.55em;
  border: 0.08em solid #fff;
  background: var(--auction-red);
  box-shadow: 0 6px 18px rgb(0 0 0 / 0.35);
  color: #fff;
  font-size: clamp(2.5rem, 7vw, 4.5rem);
  font-weight: 900;
  letter-spacing: 0.08em;
  line-height: 1.2;
  text-transform: uppercase;
  translate: -50%;
  rotate: -8deg;
}

.shouts, .crowd { position: relative; display: grid; }
.crowd { grid-template-columns: repeat(6, minmax(0, 1fr)); }

/* --across is how far across the crowd the shouter stands, which is where the tail points. The
   scroll margin leaves room below the shouts for the time left. */
.shouts { grid-template-columns: minmax(0, 1fr); align-self: end; gap: 0.6rem; margin: 0 0 0.6rem; padding: 0; list-style: none; scroll-margin: 0.5rem 0.5rem 2.5rem; }
.shouts li { position: relative; margin: 0; filter: drop-shadow(0 0 1px var(--ink)) drop-shadow(0 3px 5px rgb(20 40 30 / 0.35)); }
.shouts li::after {
  content: "";
  position: absolute;
  top: calc(100% - 1px);
  left: calc(var(--across) - 0.55rem);
  border: 0.55rem solid transparent;
  border-top-color: #fff;
}

.bubble {
  position: relative;
  left: var(--across);
  width: fit-content;
  max-width: min(19rem, 92%);
  margin: 0;
  padding: 0.35rem 0.9rem 0.45rem;
  border-radius: 0.9rem;
  background: #fff;
  line-height: 1.15;
  text-align: center;
  translate: -50%;
}
.bubble small { display: block; color: #5a665f; font-size: 0.75rem; font-weight: 600; }
.bubble .ruling { margin-top: 0.15rem; color: #2467b3; }
.bubble .rejected { color: var(--auction-red); }
.bubble q { font: 700 clamp(1.05rem, 2.2vw, 1.45rem) / 1.15 var(--font-heading); quotes: none; }

.bidder {
  all: unset;
  display: grid;
  grid-template-rows: clamp(6.2rem, min(23dvh, 18vw), 12.5rem) auto;
  justify-items: center;
}
.name {
  padding: 0.05rem 0.6rem;
  border-radius: 1rem;
  background: rgb(255 253 246 / 0.9);
  font-size: 0.85rem;
  font-weight: 600;
}
.bidder:enabled { cursor: pointer; }
.bidder:enabled:hover .name { box-shadow: 0 0 0 2px var(--ink); }
.bidder[aria-pressed="true"] .name, .buyer .name { background: var(--ink); color: #fff; }

@media (max-width: 72rem) {
  /* The bubbles lean toward the middle, so that those at the ends stay on the lawn. */
  .bubble { translate: calc(-1 * clamp(1.6rem, var(--across), 100% - 1.6rem)); }
}

@media (max-width: 60rem) {
  .lawn { padding-inline: 0.4rem; }
  .name { padding-inline: 0.4rem; font-size: 0.75rem; }
}

/* A shout that's repeated word for word only shows by coming up afresh, so it fades if it mayn't move. */
@media (prefers-reduced-motion: reduce) {
  .shouts li { animation: appear 200ms ease-in; }
}

@media (prefers-reduced-motion: no-preference) {
  .shouts li { animation: pop 140ms ease-out; transform-origin: var(--across) bottom; }
  .sticker { animation: slap 260ms ease-in; }
  .buyer { animation: cheer 280ms 6 alternate ease-out; }
}

@keyframes appear { from { opacity: 0; } }
@keyframes pop { from { opacity: 0; scale: 0.7; } }
@keyframes slap { from { opacity: 0; scale: 2.4; } }
@keyframes cheer { to { translate: 0 -8%; } }
