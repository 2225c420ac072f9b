@import "stet/look";

@palette { color: #39bfe0; gray: warm }

/* It's always dusk here, so the page has no light mode. */
:root {
  --night: #1a2142;
  --soil: #1d1618;
  --paper: #f6ead2;
  --faded: #c4b3a2;
  --lamp: #ffdd8a;
  --water: #1c8fbf;
  --water-still: #3d6f6c;
  --water-light: #9be6f7;
  --font-heading: Georgia, "Iowan Old Style", "Liberation Serif", serif;
  --tools-room: 3.25rem; /* What has to be left for the row of tools, at the window's foot. */
}

html, body { background: var(--soil); color: var(--paper); }
html { scroll-padding-bottom: calc(var(--tools-room) + 0.75rem); }
#notices { bottom: var(--tools-room); }

@media (prefers-reduced-motion: reduce) {
  * { animation: none !important; transition: none !important; scroll-behavior: auto !important; }
}
