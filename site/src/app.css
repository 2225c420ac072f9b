main { background: var(--soil); color: var(--paper); }

header {
  display: flex;
  align-items: start;
  justify-content: space-between;
  gap: 0.5rem;
  min-height: calc(50dvh - 410px); /* A tall window gets more sky. */
  padding: 0.9rem clamp(0.9rem, 3vw, 2rem) 0.2rem;
  background: var(--night);
}

h1 { margin: 0; color: var(--water-light); font: italic 400 1rem var(--font-heading); letter-spacing: 0.02em; }
h2 { margin: 0; color: var(--paper); font: 700 clamp(1.35rem, 3vw, 1.8rem) / 1.15 var(--font-heading); }
h2 small { margin-left: 0.4rem; color: #b4b6d4; font: 400 0.85rem var(--font-sans); letter-spacing: 0; }

.menu { display: flex; }

.workbench {
  display: grid;
  justify-items: center;
  gap: 0.9rem;
  max-width: 62rem;
  margin-inline: auto;
  outline: none;
  padding: 0.3rem 0.9rem var(--tools-room);
}

/* It has room for its longest message, so that the tray stays put. */
.message { display: grid; align-items: center; min-height: 2lh; margin: 0; font: 1.125rem / 1.3 var(--font-heading); text-align: center; text-wrap: balance; }

@media (max-width: 40rem) {
  .menu button { padding-inline: 0.45rem; }
  .message { min-height: 4lh; font-size: 1rem; }
  h2 small { display: block; margin: 0.15rem 0 0; }
}
