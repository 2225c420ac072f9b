.paper { width: min(44rem, 100vw - 1.5rem); max-width: none; background: #261d1f; color: var(--paper); }
header { display: flex; align-items: center; justify-content: space-between; }
h2 { margin: 0; font: 700 1.6rem var(--font-heading); }
