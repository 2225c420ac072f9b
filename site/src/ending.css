.ending { display: grid; justify-items: center; gap: 0.55rem; text-align: center; animation: appear 0.9s ease-out; }
h3 { margin: 0; color: var(--water-light); font: 700 1.6rem / 1.2 var(--font-heading); text-wrap: balance; }
p { margin: 0; text-wrap: balance; }
.story { font: italic 1.125rem / 1.35 var(--font-heading); }
.depth { color: var(--faded); }
.row { --gap: 1rem; justify-content: center; }
.found { color: var(--water-light); }

.gauge { display: flex; flex-wrap: wrap; justify-content: center; gap: 8px 5px; margin-top: 0.6rem; }
.gauge span { width: 12px; height: 12px; border: 1.5px solid #8a756c; border-radius: 0 50% 50%; rotate: 45deg; }
.gauge .filled { border-color: var(--water-light); background: var(--water); animation: appear 0.4s calc(var(--order) * 60ms) backwards; }

@keyframes appear {
  from { opacity: 0; translate: 0 -8px; }
}
