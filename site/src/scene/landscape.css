.stars { stroke: var(--paper); stroke-width: 1.5; stroke-linecap: round; opacity: 0.6; }
.moon { fill: var(--paper); }
.skyline { fill: #5b4670; opacity: 0.55; }
.earth { fill: url(#strata); }
.bedrock { stop-color: var(--soil); }
.pebbles { stroke: #6d5a55; stroke-width: 4; stroke-linecap: round; opacity: 0.25; }
.pavement { stroke: #85737a; stroke-width: 10; stroke-dasharray: 21 1.5; }
text { fill: var(--water-light); font: italic 17px var(--font-heading); text-anchor: middle; }

.hill { fill: #3b6152; }
.leaves { fill: #4a7a5e; }
.trunk { fill: none; stroke: #33262b; stroke-width: 6; }
.stone { fill: #6d5a55; }
.well { fill: none; stroke: #6d5a55; stroke-width: 11; stroke-linejoin: round; }
.culvert { stroke: #6d5a55; stroke-width: 29; }
.water, .sea { fill: var(--water); }
.stream { fill: none; stroke: var(--water); }
.ripple { fill: none; stroke: var(--water-light); stroke-width: 2; stroke-linecap: round; stroke-dasharray: 9 15; animation: pour 0.5s linear infinite; }
.gate { fill: #b07a48; stroke: #3b2618; transition: translate 0.6s; }
.flowing .gate { translate: 0 -22px; }

.dock { fill: url(#bricks); }
.outfall { stroke: #1a1315; stroke-width: 18; transition: stroke 0.5s; }
.flowing .outfall { stroke: var(--water); }
.outflow { visibility: hidden; }
.flowing .outflow { visibility: visible; }
.tide { transform: translateY(256px); transition: transform 2s ease-in-out; }
.flowing .tide { transform: translateY(172px); }
.flowing .sea { animation: swell 1.6s linear infinite; }

.whitewash { fill: var(--paper); }
.red { fill: #c2493d; }
.mast { stroke: #b07a48; stroke-width: 3; }
.boat { rotate: 11deg; translate: 0 -15px; transition: rotate 1.5s, translate 1.5s; }
.flowing .boat { rotate: 0deg; translate: 0 0; animation: rock 2.2s ease-in-out infinite alternate; }
.sails { transform: scaleX(0.16); transition: transform 1s; }
.flowing .sails { transform: none; transition-delay: 1.2s; }
.lantern { fill: #20233d; stroke: var(--paper); transition: fill 0.6s; }
.flowing .lantern { fill: var(--lamp); }
.beam { fill: url(#beam); opacity: 0; transition: opacity 1s; }
.flowing .beam { opacity: 1; animation: sweep 5s 2s ease-in-out infinite alternate; }

@keyframes pour { to { stroke-dashoffset: -24; } }
@keyframes swell { to { transform: translateX(48px); } }
@keyframes rock { from { transform: rotate(-3deg); } to { transform: rotate(3deg); } }
@keyframes sweep { to { transform: scaleX(-1); } }
