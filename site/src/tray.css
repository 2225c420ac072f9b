.tray { display: flex; flex-wrap: wrap; justify-content: center; gap: 0.95rem 0.55rem; }

.tile {
  position: relative;
  width: auto;
  padding: 0.5rem 0.85rem;
  border: 1px solid transparent;
  border-radius: 6px;
  background: var(--paper);
  box-shadow: 0 3px 0 #a8906c;
  color: #2b1a10;
  font: 700 clamp(1.05rem, 2.4vw, 1.25rem) / 1.4 var(--font-heading);
  letter-spacing: 0.08em;
  cursor: pointer;
  user-select: none;
  transition: translate 0.12s, background 0.12s;
}

@media (hover: hover) {
  .tile:hover { background: var(--lamp); translate: 0 -2px; }
}

.tile[aria-pressed="true"] {
  border: 1px dashed #6b5750;
  background: none;
  box-shadow: none;
  color: #a08d80;
}

/* A mark is a tag on its word's top edge, so it takes up no room in the tray. */
.mark {
  position: absolute;
  top: -0.62rem;
  left: 50%;
  display: flex;
  align-items: center;
  gap: 0.15rem;
  padding: 0 0.4rem 0 0.25rem;
  border: 1px solid;
  border-radius: 1rem;
  font: 700 0.72rem / 1rem var(--font-sans);
  letter-spacing: 0.02em;
  translate: -50% 0;
}

.mark.dry { background: #5a3326; color: #f7d3b5; }
.mark.floods { background: #0b5578; color: #d3f5fd; }
