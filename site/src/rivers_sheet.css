.tally { display: flex; flex-wrap: wrap; gap: 0.3rem 1.4rem; margin: 0; }
.tally span { display: flex; align-items: center; gap: 0.35rem; }
.charted, .uncharted { display: grid; gap: 0.4rem; }
.charted { grid-template-columns: repeat(auto-fill, minmax(8.8rem, 1fr)); }
.uncharted { grid-template-columns: repeat(auto-fill, minmax(3.2rem, 1fr)); }

.entry {
  display: flex;
  align-items: center;
  justify-content: space-between;
  gap: 0.15rem;
  padding: 0.5rem 0.6rem;
  border: 1px solid #4a3b38;
  border-radius: 8px;
  cursor: pointer;
}

.uncharted .entry { justify-content: center; padding: 0.4rem 0; }
.entry:hover, .entry[aria-current="true"] { border-color: var(--paper); }
.entry:not(.buried) { background: #123f55; }
.flowing { color: var(--water-light); }
.deepest { color: var(--lamp); }
b { font: 700 1rem var(--font-heading); }
small { display: block; color: var(--faded); }
h3 { margin: 0; }
