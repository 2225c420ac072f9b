p, ul { margin: 0; font-size: 1rem; }
ul { display: grid; gap: 0.5rem; padding: 0; list-style: none; }
b { color: var(--water-light); }
.example { font: 700 2rem var(--font-heading); letter-spacing: 0.12em; text-align: center; }
mark { padding: 0 0.1em 0 0.2em; margin-right: 0.1em; border-radius: 5px; background: var(--lamp); color: #2b1a10; }
.answer { color: var(--faded); overflow-wrap: anywhere; }
