/* These are deep water in both light and dark mode, so their colors are fixed. */
.headline { display: flex; flex-wrap: wrap; align-items: center; justify-content: space-between; gap: 1.25rem 2.5rem; padding: 1.5rem 1.75rem; border-radius: calc(var(--radius) * 1.5); background: linear-gradient(110deg, #083344, #0b6a85); color: #fff }
.headline :is(p, dt) { color: #c4e4ee }
.headline h2 { font-size: 1.75rem; color: inherit; overflow-wrap: anywhere }
.headline dl { display: flex; gap: 2rem; margin: 0 }
.headline dt { font-size: .875rem; font-weight: 400 }
.headline dd { margin: 0; font-size: 1.5rem; font-weight: 700; font-variant-numeric: tabular-nums }
.winner { display: flex; align-items: center; gap: 1rem }
.winner > svg { flex: none; width: 2.75rem; height: 2.75rem; color: #ffcf5c }
.headline > hgroup { flex: 1 1 20rem }
.sunny { height: auto; padding: .75rem 1.5rem; border: 0; background: #ffcf5c; color: #2b1f00; font-size: 1.125rem; font-weight: 700 }

.harbor { position: relative; padding: 2rem 2rem 6rem; overflow: hidden; border-radius: calc(var(--radius) * 1.5); background: linear-gradient(160deg, #083344, #0b6a85); color: #fff }
.harbor .words { position: relative; z-index: 1; display: grid; gap: .5rem }
.harbor :is(h1, h2) { font-size: clamp(1.75rem, 5vw, 2.5rem); line-height: 1.15; color: inherit; overflow-wrap: anywhere }
.harbor .words > * { margin-block: 0 }
.harbor p { max-width: 36rem; color: #c4e4ee }
.harbor .eyebrow { font-size: .875rem; font-weight: 700; letter-spacing: .06em; text-transform: uppercase; color: #ffcf5c }
.harbor .words > .row { gap: .75rem 1.25rem; margin-top: .75rem }
.harbor::after { content: ""; position: absolute; inset: auto 0 0; height: 2.25rem; background: #5cc0da; opacity: .85; mask: url(./waves.svg) top left / 4.5rem 100% repeat-x }
.flotilla { position: absolute; inset: auto 5% 1.45rem auto; display: flex; justify-content: space-between; align-items: end; width: min(90%, 30rem) }
.flotilla .boat { width: clamp(4.5rem, 10vw, 7rem) }
.flotilla .kayak { --craft: #ff9558 }
.flotilla .paddleboard { --craft: #3fd6c5; margin-bottom: .2rem }
.flotilla .rowboat { --craft: #ac9cff }
@media (min-width: 60rem) { .shell .harbor { padding-bottom: 4rem } }
@media (max-width: 40rem) { .harbor { padding: 1.5rem 1.25rem 5.5rem } .flotilla { bottom: 1.6rem } }
