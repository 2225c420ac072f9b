/* Undo is at the middle of the window's foot, whatever is beside it or above it. The left padding
   matches any scroll bar, which may come and go with the win's panel. */
.tools {
  position: fixed;
  inset: auto 0 0;
  display: grid;
  grid-template-columns: minmax(0, 1fr) auto minmax(0, 1fr);
  align-items: end;
  column-gap: 0.6rem;
  padding-left: calc(100vw - 100%);
  border-top: 1px solid #3a2e2f;
  background: var(--soil);
}

button { max-width: 100%; min-height: 2.75rem; outline-offset: -2px; line-height: 1.1; white-space: normal; }
#undo { grid-column: 2; }
.restart { justify-self: start; }

/* It has room for either label, so that a hint doesn't move it. */
.dowse { justify-self: end; width: 11.5em; }

@media (max-width: 28rem) {
  button { padding-inline: 0.4rem; font-size: 0.875rem; }
}

@media (max-width: 23rem) {
  .dowse :global(svg), .restart :global(svg) { display: none; }
}
