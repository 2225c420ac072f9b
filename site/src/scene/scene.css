.scene { overflow-x: auto; scroll-behavior: smooth; scrollbar-color: #6b5750 var(--soil); }

/* The drawing spills past its viewBox to fill a wide window, and is cut off here. */
.sky {
  min-width: fit-content;
  overflow: clip;
  background: linear-gradient(var(--night), #4a4473 26%, #b4707a 44%, #f0a878 55%);
}

/* The street shrinks to fit the window, until its letters would be too small. Then it scrolls. */
.stage {
  --unit: clamp(0.72px, min(100vw / (var(--width) + 20), (100dvh - 290px) / var(--height)), 1.6px);
  position: relative;
  width: calc(var(--width) * var(--unit));
  margin-inline: auto;
  user-select: none;
}

svg { display: block; width: 100%; overflow: visible; }

.lot {
  position: absolute;
  top: 2%;
  left: calc(var(--left) * var(--unit));
  width: calc(var(--span) * var(--unit));
  height: 53%;
  border-radius: 10px 10px 0 0;
  background: none;
  cursor: pointer;
}

@media (hover: hover) {
  .lot:hover { background: linear-gradient(transparent, rgb(255 255 255 / 0.12)); }
}

.lot.target { background: linear-gradient(transparent, rgb(255 221 138 / 0.5)); }
