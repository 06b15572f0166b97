figure {
  --node-height: 3.6rem;
  --row-gap: 0.6rem;
  --reach: 2.6rem;
  --middle: calc(var(--node-height) / 2);
  --trunk: 2px solid color-mix(in oklab, var(--muted-foreground) 45%, var(--muted));

  margin-inline: 0;
  padding: 1.25rem;
  border-radius: calc(var(--radius) * 1.5);
  background: var(--muted);
}

.current { --edge-color: var(--success); --edge-style: solid }
.source_changed { --edge-color: var(--warning); --edge-style: dashed }
.in_doubt { --edge-color: var(--destructive); --edge-style: dashed }
.waiting { --edge-color: var(--muted-foreground); --edge-style: dotted }

.chain { padding: 3px; overflow-x: auto }
ul { position: relative; display: grid; gap: var(--row-gap); margin: 0; padding: 0; list-style: none }
li { position: relative; display: flex; align-items: start; margin: 0 }

a {
  position: relative;
  display: grid;
  flex: none;
  align-content: center;
  width: 12rem;
  height: var(--node-height);
  padding-inline: 0.8rem;
  border: 1px solid var(--border);
  border-radius: var(--radius);
  background: var(--card);
  color: inherit;
  text-decoration: none;
  white-space: nowrap;
}

.source_changed > a { border-color: var(--warning) }
.in_doubt > a { border-color: var(--destructive) }
a:hover { border-color: var(--primary) }
strong { overflow: hidden; text-overflow: ellipsis }
small { display: flex; align-items: center; gap: 0.3rem }
.original { width: 9rem; background: var(--primary) }
.original, .original small { color: var(--primary-foreground) }

.tally {
  position: absolute;
  top: 0.3rem;
  right: 0.3rem;
  padding-inline: 0.4rem;
  border-radius: var(--radius);
  background: color-mix(in oklab, var(--destructive) 12%, var(--card));
  color: var(--destructive);
  font-size: 0.7rem;
  font-weight: 600;
}

a:has(.tally) strong { margin-right: 3rem }

/* A stem leaves the source, a trunk runs down past its translations, and an arrow goes to each. */
li ul { margin-left: 1.1rem }
li li { padding-left: var(--reach) }
li ul::before, li li::before, li li:not(:last-child)::after, li li > a::before { content: ""; position: absolute }
li ul::before { top: var(--middle); right: 100%; width: 1.1rem; border-top: var(--trunk) }
li li::after { top: var(--middle); left: 0; height: calc(100% + var(--row-gap)); border-left: var(--trunk) }

li li::before {
  top: var(--middle);
  left: 0;
  width: calc(var(--reach) - 6px);
  border-top: 2px var(--edge-style) var(--edge-color);
}

li li > a::before {
  top: calc(var(--middle) - 6px);
  right: 100%;
  border-block: 6px solid transparent;
  border-left: 9px solid var(--edge-color);
}

figcaption { display: flex; flex-wrap: wrap; gap: 0.2rem 1.25rem; margin-top: 1rem; font-size: 0.8rem; color: var(--muted-foreground) }
figcaption span { display: flex; align-items: center; gap: 0.4rem }
figcaption span::before { content: ""; width: 1.5rem; border-top: 2px var(--edge-style) var(--edge-color) }

/* On a phone, translations go below their source. */
@media (width < 48rem) {
  figure { --reach: 1.3rem; padding: 0.8rem }
  li { display: block }
  li ul { margin: var(--row-gap) 0 0 0.8rem }

  li ul::before {
    inset: calc(-1 * var(--row-gap)) auto auto 0;
    height: calc(var(--row-gap) + var(--middle));
    border-top: 0;
    border-left: var(--trunk);
  }
}
