@import "stet/look";

/* An animator's blue pencil, on warm paper. */
@palette { color: #2457c5; gray: warm }

:root { --font-heading: ui-rounded, "Arial Rounded MT Bold", var(--font-sans) }
h1 { font-size: 2.1rem; overflow-wrap: anywhere }
main > hgroup { margin-block-end: 1.5rem }
.list > li { align-items: center; gap: .6rem }
.me { display: flex; align-items: center; gap: .5rem; color: inherit; text-decoration: none }
.labeled { display: grid; gap: .375rem }
.narrow-form { max-width: 32rem }

.sign-in { width: 100%; max-width: 24rem; margin-inline: auto }
.signed-out { visibility: hidden }
.sign-in-again { width: 26rem; border: 0; background: none; box-shadow: none }
.sign-in-again[open] { display: grid; gap: 1rem }
.sign-in-again > .row { order: -1 }
.sign-in-again::backdrop { background: var(--background) }
.welcome {
  display: flex;
  flex-wrap: wrap;
  align-items: center;
  align-content: center;
  gap: 2rem 4rem;
  max-width: 62rem;
  min-height: 100dvh;
  margin-inline: auto;
  padding: 1.5rem;
}
.welcome > .stack:first-child { flex: 1 1 22rem }
.welcome .wall { grid-template-columns: repeat(3, 1fr) }
.credits { margin-block-start: 1.25rem }
.eyebrow {
  display: flex;
  margin-block-end: .3rem;
  align-items: center;
  gap: .6rem;
  color: var(--muted-foreground);
  font-size: .85rem;
  font-weight: 600;
}
.pose { color: var(--foreground); font-size: 1.15rem; overflow-wrap: anywhere }

.with-aside {
  display: grid;
  grid-template-columns: minmax(0, 1fr) 22rem;
  gap: 1.5rem;
  align-items: start;
}
@media (width < 56rem) { .with-aside { grid-template-columns: minmax(0, 1fr) } }

/* ## The wall: sheets of paper on a cork board */

:root { --gold: #f2b824; --ink: #26211b; --pin: #d8402f; --cork: light-dark(#dcbf94, #3d3022) }

.wall {
  display: grid;
  grid-template-columns: repeat(auto-fill, minmax(min(13rem, 42%), 1fr));
  gap: clamp(1.25rem, 2.5vw, 1.75rem) clamp(.75rem, 2vw, 1.5rem);
  margin: 0;
  padding: clamp(1.25rem, 2.5vw, 1.75rem) clamp(.75rem, 2vw, 1.5rem);
  list-style: none;
  border-radius: var(--radius);
  background:
    radial-gradient(#0000001a 1px, transparent 1.4px) 0 0 / 11px 13px,
    radial-gradient(#ffffff26 1px, transparent 1.4px) 4px 6px / 17px 9px,
    var(--cork);
  box-shadow: inset 0 1px 8px #0003;
}
.wall > .bare { grid-column: 1 / -1; padding-block: 5rem; text-align: center; font-weight: 600 }

.sketch {
  position: relative;
  display: flex;
  flex-direction: column;
  margin: 0;
  border-radius: 4px;
  background: var(--card);
  box-shadow: 0 2px 6px #0004;
}
.sketch:nth-child(3n + 1) { rotate: -.6deg }
.sketch:nth-child(3n) { rotate: .7deg }
.sketch.is-lead { outline: 4px solid var(--gold) }
.sketch-number {
  position: absolute;
  z-index: 1;
  inset: -.7rem auto auto -.5rem;
  display: grid;
  place-items: center;
  width: 2.2rem;
  height: 2.2rem;
  border-radius: 50%;
  background: var(--pin);
  color: white;
  font-weight: 700;
  box-shadow: 0 2px 3px #0006, inset 0 2px 1px #fff5;
}
.sheet {
  display: grid;
  place-items: center;
  width: 100%;
  aspect-ratio: 1;
  border-radius: 4px 4px 0 0;
  background: #fffdf8;
  color: #6f665a;
}
img.sheet { object-fit: contain }
.sheet.on-paper { font-size: .85rem; font-style: italic }
.wall:not(:has(img)) .on-paper { aspect-ratio: 3 }
.caption {
  display: flex;
  flex: 1;
  flex-wrap: wrap;
  align-content: start;
  align-items: center;
  gap: .35rem .5rem;
  min-height: 3.25rem;
  padding: .6rem .75rem;
  border-top: 1px solid var(--border);
  overflow-wrap: anywhere;
}
.caption .note, .caption .pick {
  display: flex;
  align-items: center;
  justify-content: center;
  gap: .4rem;
  width: 100%;
  min-height: 2.25rem;
}
.pick.is-saving { opacity: .6; cursor: progress }
.sketch.is-picked { outline: 4px solid var(--primary) }
.badge.lead { background: var(--gold); color: var(--ink) }
.chooser { display: contents }

.to-pin { display: grid; gap: .6rem; margin: 0; padding: 0; list-style: none }
.to-pin form { display: flex; flex-flow: row wrap; align-items: center; gap: .5rem }
.to-pin .name { display: grid; flex: 1 1 0; line-height: 1.2; overflow-wrap: anywhere }
.to-pin .badge { justify-self: start; margin-block-start: .15rem }
.to-pin form > *, .to-pin .chooser > * { align-self: center }
.to-pin input { width: 3.5rem; text-align: center }
.to-pin :is(.field-error, .form-error) { order: 1; flex-basis: 100% }

.prompt {
  display: flex;
  flex-wrap: wrap;
  align-items: end;
  justify-content: space-between;
  gap: .75rem 2rem;
}
.prompt h2 { margin: 0 0 .2rem; font-size: 1.25rem }
.prompt p { margin: 0; color: var(--muted-foreground) }
.prompt .my-result {
  display: flex;
  align-items: center;
  gap: .75rem;
  padding: .6rem 1rem;
  border-radius: var(--radius);
  background: color-mix(in srgb, var(--gold) 22%, var(--card));
  color: var(--foreground);
}
.my-result strong { font-size: 1.6rem; line-height: 1 }
.uploads:empty { display: none }
.caption .tools { display: flex; flex-basis: 100%; justify-content: space-between }
.pickers { flex-basis: 100% }
.is-me .name { font-weight: 700 }

/* ## Handing in */

.own-sketch h2, .card .own-badges { margin: 0 }
.own-badges { --gap: .4rem }
.own-pictures { display: grid; grid-template-columns: repeat(2, minmax(0, 18rem)); gap: 1rem }
.own-pictures:empty { display: none }
.own-pictures figure { margin: 0 }
:is(.own-pictures, .hand-in, .last-time) .sheet { border: 1px solid var(--border); border-radius: 4px }
.reason { overflow-wrap: anywhere }
.tray h2, .hand-in > * { margin: 0 }
.hand-in { align-content: start; gap: .5rem; overflow-wrap: anywhere }
.hand-in .badge { white-space: normal }
.hand-in .row { --gap: .25rem .5rem }
.hand-in form { display: flex; flex-flow: row wrap; gap: .4rem }
.hand-in input { width: 3.5rem; text-align: center }
.hand-in :is(.field-error, .form-error) { order: 1; flex-basis: 100% }

/* ## Last time */

.with-last-time { display: grid; grid-template-columns: minmax(0, 1fr); gap: 1.5rem }
.last-time { overflow-wrap: anywhere }
.last-time :is(h2, figure) { margin: 0 }
.last-time figure { display: flex; align-items: start; gap: .75rem }
.last-time .enlarge { flex: none; width: 8rem }
.last-time figcaption { display: grid; justify-items: start; gap: .15rem }

/* It stays in sight beside a long wall. */
@media (width >= 56rem) {
  .with-last-time:has(> .last-time) { grid-template-columns: minmax(0, 1fr) 15rem; align-items: start }
  .with-last-time > .last-time { position: sticky; top: calc(var(--look-bars) + 1rem) }
  .with-last-time > .last-time figure { flex-direction: column }
  .with-last-time > .last-time .enlarge { width: 100% }
}

/* ## The light table */

.enlarge { display: block; width: 100%; padding: 0; cursor: zoom-in }
.light-table { width: min(46rem, 96vw); max-width: none }
.light-table[open] { display: grid; gap: .75rem }
.light-table h2 { flex: 1 1 0; margin: 0 }
.layers { position: relative; width: 100%; height: min(66dvh, 90vw); background: white }
.layers img { display: block; width: 100%; height: 100%; object-fit: contain }

/* The first blend turns the lead's lines red, and the second lets the sketch show through its paper. */
.overlay { position: absolute; inset: 0; background: #f03020; mix-blend-mode: multiply }
.overlay img { background: white; filter: grayscale(1); mix-blend-mode: screen }

/* ## Standings */

.stats { margin-block-end: 2rem }
.season-picker { width: auto }
.artist { display: inline-flex; align-items: center; gap: .6rem }
.artist-link { color: inherit; text-decoration: none }
.artist-link:hover { color: var(--primary-text); text-decoration: underline }
.place {
  display: inline-grid;
  flex: none;
  place-items: center;
  width: 1.75rem;
  height: 1.75rem;
  border-radius: 50%;
  font-weight: 700;
}
.place.is-first { background: var(--gold); color: var(--ink) }
.points { font-size: 1.1rem }
.standings tr:has(.is-me) { --row-background: color-mix(in srgb, var(--primary) 7%, var(--card)) }
.standings td { padding-block: .6rem }
.best { white-space: normal }
.week-bars { display: flex; align-items: end; gap: 2px; max-width: 14rem; height: 1.75rem }
.week-bars > span {
  flex: 0 1 .7rem;
  min-height: 2px;
  border-radius: 2px 2px 0 0;
  background: var(--primary);
}
.week-bars > .is-blank { background: var(--border) }

/* A phone has room for just the place, the artist and the points. An artist's page has the rest. */
@media (width < 48rem) {
  .standings :is(th, td):nth-child(n + 3):not(:last-child) { display: none }
  .standings .name { white-space: normal }
}

/* ## Characters */

.cast {
  display: grid;
  grid-template-columns: repeat(auto-fill, minmax(min(28rem, 100%), 1fr));
  gap: 1.25rem;
}
.character {
  display: grid;
  grid-template-columns: min(10rem, 28%) minmax(0, 1fr);
  grid-template-rows: auto 1fr;
  gap: 1rem 1.25rem;
  align-items: start;
}
.character > * { margin: 0 }
@media (width >= 40rem) { .character > .portrait { grid-row: span 2 } }
@media (width < 40rem) { .character > :is(.shares, p) { grid-column: 1 / -1 } }
.character h2 { font-size: 1.25rem; overflow-wrap: anywhere }
.portrait {
  display: grid;
  place-items: center;
  aspect-ratio: 1;
  overflow: hidden;
  border: 1px solid var(--border);
  border-radius: 6px;
  background: white;
  color: #a39a8c;
}
.portrait img { width: 100%; aspect-ratio: 1; object-fit: contain }
.portrait svg { width: 30%; height: 30% }
.shares { display: grid; gap: .75rem; margin: 0; padding: 0; list-style: none }
.shares:empty { display: none }
.share {
  display: grid;
  grid-template-columns: minmax(0, 1fr) auto 2.6rem;
  gap: .25rem .5rem;
  align-items: baseline;
  margin: 0;
}
.share strong { text-align: end }
.share .track { grid-column: 1 / -1; height: .4rem; border-radius: 1rem; background: var(--muted) }
.share .track > span {
  display: block;
  height: 100%;
  border-radius: inherit;
  background: var(--primary);
}
.share.is-best .name { font-weight: 700 }
.share.is-best .track > span { background: var(--gold) }

/* ## Rounds at a glance */

.round-card { display: flex; align-items: center; justify-content: space-between; gap: 1.5rem }
.round-card > * { margin: 0 }
.round-card.is-voting { border-color: var(--primary) }
.round-card h2 { font-size: 1.6rem; overflow-wrap: anywhere }
.fan { display: flex; flex: none; align-self: center; padding-inline-end: .5rem }
.fan img {
  width: 7rem;
  aspect-ratio: 1;
  object-fit: contain;
  border-radius: 3px;
  background: white;
  box-shadow: 0 1px 5px #0005;
  rotate: -6deg;
}
.fan img + img { margin-inline-start: -1.5rem; rotate: 1deg }
.fan img + img + img { rotate: 7deg }
@media (width < 40rem) { .fan { display: none } }
.part-title { margin-block-start: 1rem }
.tiles {
  display: grid;
  grid-template-columns: repeat(auto-fill, minmax(min(13rem, 45%), 1fr));
  gap: 1rem;
  margin: 0;
  padding: 0;
  list-style: none;
}
.tiles > li { display: grid; margin: 0 }
.tile {
  display: grid;
  align-content: start;
  gap: .1rem;
  padding: .75rem;
  color: inherit;
  text-decoration: none;
  overflow-wrap: anywhere;
}
.tile .result { flex: none }
.tile:hover { border-color: var(--primary) }
.tile .portrait { margin-block-end: .5rem }
.tile .row { --gap: .25rem; min-height: 1.5rem }
.how-to-play { display: grid; gap: .5rem; margin: 0; color: var(--muted-foreground) }

/* ## People */

/* On a phone a person's badges are stacked, which leaves room for their address. */
.badges { display: flex; gap: .25rem .5rem }
@media (width < 40rem) { .badges { flex-direction: column; align-items: end } }
