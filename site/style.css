@import "stet/look";

/* The build works out the page's colors from this one. `stet doc PAGE-PARTS.look` has the other settings, and the classes. */
@palette { color: #0b6a85 }

.sign-in { width: 100%; max-width: 24rem; margin-inline: auto }
.signed-out { visibility: hidden }
.sign-in-again { width: 26rem; border: 0; background: none; box-shadow: none }
.sign-in-again[open] { display: grid; gap: 1rem }
.sign-in-again > .row { order: -1 }
.sign-in-again::backdrop { background: var(--background) }
fieldset[name=code] { display: contents }

.me { display: flex; align-items: center; gap: .5rem; color: inherit; text-decoration: none }
.notes { max-width: 60ch; white-space: pre-line; overflow-wrap: anywhere }

/* Each craft keeps its color in every drawing and chart. */
.kayak { --craft: light-dark(#dc5a1e, #ff9558) }
.paddleboard { --craft: light-dark(#0b8f83, #3fd6c5) }
.rowboat { --craft: light-dark(#6a55c9, #ac9cff) }
.boat { flex: none; width: 2.75rem; height: auto; fill: currentColor }
.boat .hull { fill: var(--craft) }
.boat .limbs { fill: none; stroke: currentColor; stroke-width: 1.8; stroke-linecap: round; stroke-linejoin: round }
.craft-label { display: inline-flex; align-items: center; gap: .5em }
.craft-label .boat { width: 2.2em }

input.time { width: 6.5rem; font-variant-numeric: tabular-nums }
.figure { font-size: 2.5rem; font-weight: 700; line-height: 1.1; font-variant-numeric: tabular-nums }

.standings { display: grid; grid-template-columns: repeat(auto-fit, minmax(17rem, 1fr)); gap: 1rem }
.standing { border-top: 4px solid var(--craft) }
.standing form { margin-top: auto }

.paddler { color: inherit; font-weight: 600; text-decoration: none }
.paddler:hover { text-decoration: underline }
.you { margin-inline-start: .5rem }
tr:has(.you) { --row-background: color-mix(in oklab, var(--primary) 7%, var(--background)) }

.my-entry { display: flex; flex-flow: row wrap; align-items: center; gap: 1rem 1.25rem }
.my-entry > .boat { width: 4.5rem }
.my-entry .words { flex: 1 1 14rem }
.my-entry .words p { margin-top: .25rem; color: var(--muted-foreground) }
.my-entry form { flex: 1; max-width: none }
.my-entry fieldset { display: contents }

.craft-choices { display: grid; grid-template-columns: repeat(auto-fit, minmax(13rem, 1fr)); gap: .75rem }
.craft-choice { display: flex; align-items: center; gap: .75rem; padding: .75rem 1rem; border: 2px solid var(--border); border-radius: var(--radius); cursor: pointer }
.craft-choice:has(:checked) { border-color: var(--craft); background: color-mix(in oklab, var(--craft) 8%, transparent) }
.craft-choice .boat { width: 3.5rem }
.craft-choice span { font-weight: 600 }
.craft-choice small { display: block; font-weight: 400; color: var(--muted-foreground) }

.withdrawn { margin-inline-start: .5rem }
tr:has(.withdrawn) :is(.paddler, .leaves-at, .expected, .craft-label) { color: var(--muted-foreground); text-decoration: line-through }
