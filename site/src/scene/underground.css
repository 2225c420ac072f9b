.mortar { fill: #1a1315; }
.brick { fill: #2c1e1e; }

.room { fill: url(#bricks); stroke: #6d5a55; stroke-width: 10; stroke-linejoin: round; paint-order: stroke; }
.pipe-wall { stroke: #6d5a55; stroke-width: 26; }
.pipe { stroke: var(--tint); stroke-width: 17; }
.dry .pipe { stroke: #1a1315; }

/* When the spring reaches still water, it clears from left to right. */
.dry, .flowing { --tint: var(--water); }
.still { --tint: var(--water-still); }
.water { fill: var(--tint); transition: fill 0.4s calc(var(--order) * 40ms); }
.pipe { transition: stroke 0.4s calc(var(--order) * 40ms); }
.flowing .water { animation: roll 0.9s linear infinite; }

.level { transform: translateY(23px); transition: transform 1s ease-out; }
.cellar .level { transform: translateY(-4px); }
.dry .level { transform: translateY(63px); }

.current { visibility: hidden; stroke: var(--water-light); stroke-width: 2; stroke-linecap: round; stroke-dasharray: 11 29; opacity: 0.6; }
.flowing .current { visibility: visible; animation: run 0.7s linear infinite; }

.fish { fill: #ff9d5c; opacity: 0; transition: opacity 1s; }
.flowing .fish { opacity: 1; animation: swim 2.6s calc(var(--order) * -0.7s) ease-in-out infinite alternate; }

.flotsam { translate: 0 3px; transition: translate 1s; animation: bob 1.7s calc(var(--order) * -0.4s) ease-in-out infinite alternate; }
.dry .flotsam { translate: 0 -4px; animation: none; }
.barrel { fill: #96633c; stroke: #3b2618; stroke-width: 1.5; }
.duck { fill: #e8c14a; }
.paper-boat { fill: #ddd2bd; stroke: #8d8170; }

text { text-anchor: middle; }
.hidden-word { fill: #fff; font: 700 21px var(--font-heading); stroke: #0b4a68; stroke-width: 3; stroke-linejoin: round; paint-order: stroke; animation: surface 0.9s ease-out; }
.whisper { fill: var(--lamp); font: italic 20px var(--font-heading); animation: surface 0.9s ease-out; }
.unknown { fill: #8a756c; font: 700 22px var(--font-heading); }
.blanks { stroke: var(--lamp); stroke-width: 3; }
.drop { fill: none; stroke: var(--water-light); stroke-width: 2; }
.demand { fill: #a8968a; font: italic 16px var(--font-heading); }
.demand.strict { fill: var(--lamp); font-weight: 700; }
.underline { stroke: var(--water-light); stroke-width: 3; stroke-linecap: round; }

@keyframes roll { to { transform: translateX(28px); } }
@keyframes run { to { stroke-dashoffset: -40; } }
@keyframes swim { from { transform: translate(-22px, 3px); } to { transform: translate(22px, -2px); } }
@keyframes bob { from { rotate: -7deg; } to { rotate: 7deg; } }
@keyframes surface { from { opacity: 0; transform: translateY(14px); } }
