.tray { display: flex; flex-wrap: wrap; justify-content: center; gap: 0.7rem 0.55rem; }

.tile {
  width: auto;
  padding: 0.5rem 0.85rem;
  border: 1px solid transparent;
  border-radius: 6px;
  background: var(--paper);
  box-shadow: 0 3px 0 #a8906c;
  color: #2b1a10;
  font: 700 clamp(1.05rem, 2.4vw, 1.25rem) / 1.4 var(--font-heading);
  letter-spacing: 0.08em;
  cursor: pointer;
  user-select: none;
  transition: translate 0.12s, background 0.12s;
}

@media (hover: hover) {
  .tile:hover { background: var(--lamp); translate: 0 -2px; }
}

.tile[aria-pressed="true"] {
  border: 1px dashed #6b5750;
  background: none;
  box-shadow: none;
  color: #a08d80;
}
