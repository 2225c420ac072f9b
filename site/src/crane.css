.load {
  position: fixed;
  padding: 0.5rem 0.85rem;
  border-radius: 6px;
  background: var(--lamp);
  box-shadow: 0 10px 24px rgb(0 0 0 / 0.5);
  color: #2b1a10;
  font: 700 1.25rem var(--font-heading);
  letter-spacing: 0.08em;
  translate: -50% -90%;
  rotate: -3deg;
  pointer-events: none;
}
