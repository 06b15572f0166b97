@import "stet/look";

@palette { color: #3d4db7; gray: warm }

:root {
  --radius: 10px;
  --font-size: 15px;
  --font-heading: Charter, "Iowan Old Style", Georgia, "Liberation Serif", serif;
}

main > section { border-top: 1px solid var(--border) }
nav .badge { background: var(--warning); color: var(--background); font-weight: 600 }
.short-form { max-width: 26rem }
.two-lines { display: grid; justify-items: start }
.sign-in { width: 100%; max-width: 24rem; margin-inline: auto }
.signed-out { visibility: hidden }
.sign-in-again { width: 26rem; border: 0; background: none; box-shadow: none }
.sign-in-again[open] { display: grid; gap: 1rem }
.sign-in-again > .row { order: -1 }
.sign-in-again::backdrop { background: var(--background) }
fieldset[name=code] { display: contents }

.wording {
  margin: 0;
  font-size: var(--wording-size, 1.15rem);
  line-height: 1.5;
  white-space: pre-line;
  overflow-wrap: anywhere;
}

.bench textarea { min-height: 9rem }

/* Stet quotes typing that it can't put back. Run into one line, its numbers could read backward. */
#notices span { max-height: 50dvh; overflow-y: auto; white-space: pre-line }

/* What someone said about their correction. */
.note {
  margin: 0.2rem 0 0;
  padding-inline-start: 0.7rem;
  border-inline-start: 3px solid var(--border);
  overflow-wrap: anywhere;
}

/* A version's open doubts, beside it or in its form. */
.doubts { display: grid; justify-items: start; gap: 0.5rem }

/* Something that a translator should know before they save. */
.caution {
  display: grid;
  gap: 0.6rem;
  padding: 0.8rem 1rem;
  border-radius: var(--radius);
  background: color-mix(in oklab, gold 14%, var(--card));
  --wording-size: 1.05rem;
}

.caution p { margin: 0 }
.caution button { justify-self: start }

/* The board and the desk have a card for each phrase. */
.cards {
  display: grid;
  grid-template-columns: repeat(auto-fill, minmax(min(100%, 26rem), 1fr));
  gap: 1rem;
}

.cards > article { display: flex; flex-direction: column; gap: 0.9rem; break-inside: avoid }
.cards > article > * { margin-block: 0 }
.cards > article > footer { margin-top: auto }
.cards :is(header, footer) { display: flex; flex-wrap: wrap; align-items: center; gap: 0.4rem 0.7rem }
.cards :is(h2, h3) { flex: 1 1 6rem; margin: 0; font-size: 1.1rem; overflow-wrap: anywhere }

/* A card whose version isn't current. */
.behind { border-color: color-mix(in oklab, var(--warning) 60%, transparent) }

/* Otherwise a coordinator's six links push the account menu off a tablet. */
@media (48rem < width < 66rem) {
  .shell > header nav svg, .shell > header .wide-only { display: none }
}

@media print {
  .screen-only { display: none !important }
}
