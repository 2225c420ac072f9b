/* A leaf of ruled paper, with punched holes and a red margin. All that's on it keeps to the lines. */
.leaf {
  --line: 1.875rem;
  --margin: clamp(1.4rem, 6vw, 2.8rem);
  --ink: #2b1a10;
  --pencil: #6b5546;
  --blue-ink: #0b5578;
  display: grid;
  gap: var(--line);
  padding: var(--line) clamp(0.5rem, 3vw, 1.4rem) var(--line) calc(var(--margin) + 0.7rem);
  border-radius: 3px 12px 12px 3px;
  background:
    radial-gradient(circle, #261d1f 4px, transparent 5px) 0 0 / var(--margin) calc(2 * var(--line)) no-repeat space,
    linear-gradient(#d9917f 0 0) var(--margin) 0 / 1.5px 100% no-repeat,
    linear-gradient(to top, rgb(28 143 191 / 0.2) 1px, transparent 0) 0 0 / 100% var(--line),
    var(--paper);
  box-shadow: 0 3px 0 #cdb995, 0 6px 0 #a8906c;
  color: var(--ink);
  font: 1rem / var(--line) var(--font-heading);
}

p, ul, li { margin: 0; padding: 0; list-style: none; }
h3 { display: flex; align-items: center; gap: 0.45rem; margin: 0; color: var(--blue-ink); font: 700 1.2rem / var(--line) var(--font-heading); }
.parched { color: #8c3f2b; }
.place { margin-block: calc(-1 * var(--line)); text-align: end; }
.place, .remark, i { color: var(--pencil); font-style: italic; }

b, mark { font-weight: 700; letter-spacing: 0.03em; }
mark { padding: 0.05em 0.3em; border-radius: 4px; background: var(--lamp); color: var(--ink); }

.river {
  display: flex;
  flex-wrap: wrap;
  justify-content: space-between;
  gap: 0 1rem;
  width: 100%;
  min-height: 0;
  padding: 0 0.5rem;
  border-radius: 7px;
  background: rgb(28 143 191 / 0.16);
  box-shadow: inset 0 0 0 1.5px var(--paper);
  color: var(--blue-ink);
  font: inherit;
  cursor: pointer;
}

.river:hover { background: var(--water-light); }
.river:focus-visible { outline: 2px solid var(--blue-ink); outline-offset: -2px; }

.joins li { padding-left: 1rem; text-indent: -1rem; }
.dead-ends { columns: 7.75rem; column-gap: 0.5rem; color: var(--pencil); font-size: 0.875rem; }
