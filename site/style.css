@import "stet/look";

@palette { color: #39bfe0; gray: warm }

/* It's always dusk here, so the page has no light mode. */
:root {
  --night: #1a2142;
  --soil: #1d1618;
  --paper: #f6ead2;
  --faded: #c4b3a2;
  --lamp: #ffdd8a;
  --water: #1c8fbf;
  --water-still: #3d6f6c;
  --water-light: #9be6f7;
  --font-heading: Georgia, "Iowan Old Style", "Liberation Serif", serif;
}

html, body { background: var(--soil); color: var(--paper); }

@media (prefers-reduced-motion: reduce) {
  * { animation: none !important; transition: none !important; scroll-behavior: auto !important; }
}
