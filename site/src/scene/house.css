.house { animation: rise 0.4s cubic-bezier(0.2, 1.3, 0.5, 1); }

@keyframes rise {
  from { transform: scaleY(0.3); opacity: 0; }
}

.paint-0 { --paint: #b5573f; }
.paint-1 { --paint: #3f7d7a; }
.paint-2 { --paint: #c08b45; }
.paint-3 { --paint: #5b6fa3; }
.paint-4 { --paint: #a95d70; }
.paint-5 { --paint: #6f8656; }
.paint-6 { --paint: #86609a; }
.paint-7 { --paint: #4a86a6; }

.facade, .roof { fill: var(--paint); }
.roof.pitched, .roof.mansard { fill: #4d4766; }
.chimney { fill: #6a3c39; }
.shade { fill: rgb(20 14 34 / 0.32); }
.trim { stroke: var(--paper); stroke-width: 3; opacity: 0.65; }

.pane {
  fill: #20233d;
  stroke: rgb(246 234 210 / 0.4);
  transition: fill 0.5s;
}

.pane.lit { fill: #f3bd62; }
.pane.shop.lit { fill: var(--lamp); filter: drop-shadow(0 0 5px rgb(255 200 90 / 0.8)); }

.letter {
  fill: var(--paper);
  font: 700 23px var(--font-heading);
  text-anchor: middle;
  transition: fill 0.5s;
}

.letter.lit { fill: #2b1a10; }

.empty-lot path {
  fill: rgb(20 22 48 / 0.22);
  stroke: rgb(246 234 210 / 0.5);
  stroke-width: 1.5;
  stroke-dasharray: 5 6;
  stroke-linecap: round;
}

.empty-lot.marked path { fill: rgb(255 221 138 / 0.18); stroke: var(--lamp); stroke-width: 2.5; }
.empty-lot.marked .plus { stroke-dasharray: none; stroke-width: 4; }
