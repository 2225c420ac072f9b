.strip { display: flex; justify-content: center; padding: 0.3rem 0.4rem; user-select: none; }

/* The lots share the width equally, unless a long word needs more. */
.plot {
  display: grid;
  flex: 1;
  place-items: center;
  max-width: 5.5rem;
  height: 28px;
  padding-inline: 1px;
  border: 1px dashed #8a756c;
  border-radius: 8px 8px 0 0;
  font: 700 min(2.9vw, 0.875rem) / 1 var(--font-heading);
}

.built { border: 1px solid var(--paper); background: var(--paper); color: #2b1a10; }
.marked { border: 2px dashed var(--lamp); background: rgb(255 221 138 / 0.18); color: var(--lamp); font-size: 18px; }

/* A cellar hangs under the gap between two lots. */
.sump {
  display: grid;
  flex: none;
  place-items: center;
  width: 34px;
  height: 16px;
  margin: 30px -16px 0;
  border: 1px solid #6d5a55;
  border-radius: 0 0 8px 8px;
  color: #fff;
  font-size: 10px;
}

.sump-still { border-color: var(--water-light); background: var(--water-still); }
.sump-flowing { border-color: var(--water-light); background: var(--water); }
