@import "stet/look";

/* The build works out the page's colors from this one. `stet doc PAGE-PARTS.look` has the other settings, and the classes. */
@palette { color: #0b6a85 }

.sign-in { width: 100%; max-width: 24rem; margin-inline: auto }
.signed-out { visibility: hidden }
.sign-in-again { width: 26rem; border: 0; background: none; box-shadow: none }
.sign-in-again[open] { display: grid; gap: 1rem }
.sign-in-again > .row { order: -1 }
.sign-in-again::backdrop { background: var(--background) }
fieldset[name=code] { display: contents }

.me { display: flex; align-items: center; gap: .5rem; color: inherit; text-decoration: none }
.notes { max-width: 60ch; white-space: pre-line; overflow-wrap: anywhere }

/* Each craft keeps its color in every drawing and chart. */
.kayak { --craft: light-dark(#dc5a1e, #ff9558) }
.paddleboard { --craft: light-dark(#0b8f83, #3fd6c5) }
.rowboat { --craft: light-dark(#6a55c9, #ac9cff) }
.boat { flex: none; width: 2.75rem; height: auto; fill: currentColor }
.boat .hull { fill: var(--craft) }
.boat .limbs { fill: none; stroke: currentColor; stroke-width: 1.8; stroke-linecap: round; stroke-linejoin: round }
.craft-label { display: inline-flex; align-items: center; gap: .5em }
.craft-label .boat { width: 2.2em }

input.time { width: 6.5rem; font-variant-numeric: tabular-nums }
.figure { font-size: 2.5rem; font-weight: 700; line-height: 1.1; font-variant-numeric: tabular-nums }

.standings { display: grid; grid-template-columns: repeat(auto-fit, minmax(17rem, 1fr)); gap: 1rem }
.standing { border-top: 4px solid var(--craft) }
.recent { display: grid; grid-template-columns: repeat(3, 1fr); gap: .5rem; margin: 0; padding: 0; list-style: none }
.recent li { margin: 0; padding: .35rem; border: 1px solid var(--border); border-radius: var(--radius); text-align: center; font-variant-numeric: tabular-nums }
.recent .middle { border-color: var(--craft); background: color-mix(in oklab, var(--craft) 14%, transparent); font-weight: 700 }
.recent .to-come { border-style: dashed; color: var(--muted-foreground) }
.standing form { margin-top: auto }

.paddler { color: inherit; font-weight: 600; text-decoration: none }
.paddler:hover { text-decoration: underline }
.you { margin-inline-start: .5rem }
tr:has(.you) { --row-background: color-mix(in oklab, var(--primary) 7%, var(--background)) }

.my-entry { display: flex; flex-flow: row wrap; align-items: center; gap: 1rem 1.25rem }
.my-entry > .boat { width: 4.5rem }
.my-entry .words { flex: 1 1 14rem }
.my-entry .words p { margin-top: .25rem; color: var(--muted-foreground) }
.my-entry form { flex: 1; max-width: none }
.my-entry fieldset { display: contents }

.craft-choices { display: grid; grid-template-columns: repeat(auto-fit, minmax(13rem, 1fr)); gap: .75rem }
.craft-choice { display: flex; align-items: center; gap: .75rem; padding: .75rem 1rem; border: 2px solid var(--border); border-radius: var(--radius); cursor: pointer }
.craft-choice:has(:checked) { border-color: var(--craft); background: color-mix(in oklab, var(--craft) 8%, transparent) }
.craft-choice .boat { width: 3.5rem }
.craft-choice span { font-weight: 600 }
.craft-choice small { display: block; font-weight: 400; color: var(--muted-foreground) }

.outcome { margin-inline-start: .5rem }
tr:has(.withdrawn) :is(.paddler, .leaves-at, .expected, .craft-label) { color: var(--muted-foreground); text-decoration: line-through }

/* The charts are lanes of water. The backdrop lies under the tracks, between the names and the notes. */
.water {
  --water: light-dark(#e4f3f7, #0d2731);
  --ripple: light-dark(#bcdbe5, #1f4553);
  --names: 10rem;
  --notes: 7rem;
  --stern: 3rem;
  position: relative;
  margin: 0;
  padding: 2.75rem 1.25rem 1rem;
  border-radius: calc(var(--radius) * 1.5);
  background: var(--water);
  font-variant-numeric: tabular-nums;
}
.water .lanes { position: relative }
.water ol { margin: 0; padding: 0; list-style: none }
.water figcaption { margin-top: .75rem; font-size: .875rem; color: var(--muted-foreground) }
.backdrop { position: absolute; inset: 0 var(--notes) 0 calc(var(--names) + var(--stern)) }
.pack { position: absolute; inset-block: 0; background: color-mix(in oklab, var(--primary) 9%, transparent) }
.tick { position: absolute; inset-block: 0; border-left: 1px solid var(--ripple) }
.tick span { position: absolute; bottom: calc(100% + .4rem); translate: -50%; font-size: .8125rem; white-space: nowrap; color: var(--muted-foreground) }
.tick.line { border-left: 2px dashed var(--foreground); translate: -1px }
.tick.line span { font-weight: 700; color: var(--foreground) }
.lane { position: relative; display: grid; grid-template-columns: var(--names) 1fr var(--notes); align-items: center; height: 2.5rem; margin: 0; border-bottom: 1px solid color-mix(in oklab, var(--ripple) 55%, transparent) }
.lane .name { overflow: hidden; text-overflow: ellipsis; white-space: nowrap }
.lane .name b { display: inline-block; min-width: 1.5em; color: var(--muted-foreground) }
.lane .note { text-align: end; font-size: .875rem; white-space: nowrap; color: var(--muted-foreground) }
.lane.mine :is(.name, .note) { font-weight: 700; color: var(--foreground) }
.track { position: relative; height: 100%; margin-left: var(--stern) }
.wake { position: absolute; bottom: .3rem; height: 3px; border-radius: 2px; background: var(--craft); opacity: .4 }
.bow { position: absolute; bottom: .3rem; display: flex; translate: -100% }
@media (max-width: 40rem) {
  .water { --names: 0rem; --notes: .75rem; --stern: 2.5rem; padding-inline: .75rem }
  .lane { grid-template: 1.5rem 1.9rem / 1fr auto; height: auto }
  .lane .track { grid-area: 2 / 1 / 3 / 3; margin-right: var(--notes) }
  .lane :is(.name, .note) { justify-self: start; max-width: 100%; padding-inline: .2rem; font-size: .8125rem; background: var(--water); border-radius: 4px }
  .lane .boat { width: 2.4rem }
  .tick span { font-size: .75rem }
}

.headline { display: flex; flex-wrap: wrap; align-items: center; justify-content: space-between; gap: 1.25rem 2.5rem; padding: 1.5rem 1.75rem; border-radius: calc(var(--radius) * 1.5); background: linear-gradient(110deg, #083344, #0b6a85); color: #fff }
.headline :is(p, dt) { color: #c4e4ee }
.headline h2 { font-size: 1.75rem; color: inherit; overflow-wrap: anywhere }
.headline dl { display: flex; gap: 2rem; margin: 0 }
.headline dt { font-size: .875rem; font-weight: 400 }
.headline dd { margin: 0; font-size: 1.5rem; font-weight: 700; font-variant-numeric: tabular-nums }
.winner { display: flex; align-items: center; gap: 1rem }
.winner > svg { flex: none; width: 2.75rem; height: 2.75rem; color: #ffcf5c }

.finish-sheet { margin-bottom: 0; padding: 0; list-style: none }
.finish-row { display: grid; grid-template: "boat who verdict form menu" / auto 1fr auto auto auto; align-items: center; gap: .5rem 1rem; margin: 0; padding: .625rem 0; border-bottom: 1px solid var(--border) }
.finish-row .who { grid-area: who; display: grid; min-width: 0; overflow-wrap: anywhere }
.finish-row .verdict { grid-area: verdict }
.finish-row form { grid-area: form; max-width: 18rem }
.finish-row form > div { flex: none }
.finish-row > button { grid-area: menu }
@media (max-width: 40rem) {
  .finish-row { grid-template: "boat who verdict" "boat form menu" / auto 1fr auto; column-gap: .75rem }
  .finish-row > .boat { grid-area: boat }
  .finish-row :is(.verdict, .icon) { justify-self: end }
}

.headline > hgroup { flex: 1 1 20rem }
.sunny { height: auto; padding: .75rem 1.5rem; border: 0; background: #ffcf5c; color: #2b1f00; font-size: 1.125rem; font-weight: 700 }

/* Its height is fixed, so that the buttons under it stay still as its words change. */
.clock-face { flex-wrap: nowrap; gap: 1rem; height: 8.5rem; padding-block: 0; overflow: hidden; font-variant-numeric: tabular-nums }
.reading { font-size: clamp(2.75rem, 9vw, 4.5rem); font-weight: 700; line-height: 1 }
.next-up { min-width: 0; text-align: end }
.next-up h2 { font-size: clamp(1.125rem, 4vw, 2rem) }
.next-up p { font-size: clamp(1rem, 3vw, 1.375rem) }
.next-up .go { color: #ffcf5c }

.taps { display: grid; grid-template-columns: repeat(auto-fill, minmax(9.5rem, 1fr)); gap: .625rem }
.tap { display: grid; justify-items: center; gap: .125rem; height: auto; padding: .625rem .5rem; border: 2px solid var(--craft); border-radius: var(--radius); background: color-mix(in oklab, var(--craft) 10%, var(--background)); font-variant-numeric: tabular-nums; touch-action: manipulation }
.tap strong { max-width: 100%; overflow: hidden; font-size: 1.125rem; text-overflow: ellipsis; white-space: nowrap }
.tap:disabled { border-color: var(--border); background: none; color: var(--muted-foreground); opacity: 1 }

.scrubber { display: flex; flex-wrap: wrap; align-items: center; gap: .25rem 1rem; font-weight: 400; color: inherit }
.scrubber span { min-width: 15em }
.scrubber b { color: var(--foreground) }
.scrubber input { flex: 1 1 12rem; width: auto }

.harbor { position: relative; padding: 2rem 2rem 6rem; overflow: hidden; border-radius: calc(var(--radius) * 1.5); background: linear-gradient(160deg, #083344, #0b6a85); color: #fff }
.harbor .words { position: relative; z-index: 1; display: grid; gap: .5rem }
.harbor :is(h1, h2) { font-size: clamp(1.75rem, 5vw, 2.5rem); line-height: 1.15; color: inherit; overflow-wrap: anywhere }
.harbor p { max-width: 36rem; color: #c4e4ee }
.harbor .eyebrow { font-size: .875rem; font-weight: 700; letter-spacing: .06em; text-transform: uppercase; color: #ffcf5c }
.harbor .row { gap: .75rem 1.25rem; margin-top: .75rem }
.harbor::after { content: ""; position: absolute; inset: auto 0 0; height: 2.25rem; background: #5cc0da; opacity: .85; mask: url(./waves.svg) top left / 4.5rem 100% repeat-x }
.flotilla { position: absolute; inset: auto 5% 1.45rem auto; display: flex; justify-content: space-between; align-items: end; width: min(90%, 30rem) }
.flotilla .boat { width: clamp(4.5rem, 10vw, 7rem) }
.flotilla .kayak { --craft: #ff9558 }
.flotilla .paddleboard { --craft: #3fd6c5; margin-bottom: .4rem }
.flotilla .rowboat { --craft: #ac9cff }
@media (min-width: 60rem) { .shell .harbor { padding-bottom: 4rem } }
@media (max-width: 40rem) { .harbor { padding: 1.5rem 1.25rem 5.5rem } }
