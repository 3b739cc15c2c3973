/* Times, estimates and sign-ups. */
input.time { width: 6.5rem; font-variant-numeric: tabular-nums }
form.row > div:has(.time) { flex: none; max-width: 14rem }
.requests > li { flex-wrap: wrap; align-items: center }
.requests > li > div { flex: 1 1 9rem }
.requests form { flex: 0 1 auto }
dialog input[role=combobox] { width: 100% }
.figure { margin: 0; font-size: 2.5rem; font-weight: 700; line-height: 1.1; font-variant-numeric: tabular-nums }

.standings { display: grid; grid-template-columns: repeat(auto-fit, minmax(17rem, 1fr)); gap: 1rem }
.standing { border-top: 4px solid var(--craft) }
.recent { display: grid; grid-template-columns: repeat(3, 1fr); gap: .5rem; margin: 0; padding: 0; list-style: none }
.recent li { margin: 0; padding: .35rem; border: 1px solid var(--border); border-radius: var(--radius); text-align: center; font-variant-numeric: tabular-nums }
.recent .middle { border-color: var(--craft); background: color-mix(in oklab, var(--craft) 14%, transparent); font-weight: 700 }
.recent .to-come { border-style: dashed; color: var(--muted-foreground) }
.standing form { margin-top: auto }

.paddler { color: inherit; font-weight: 600; text-decoration: none; overflow-wrap: anywhere }
a.paddler:hover { text-decoration: underline }
.paddler.unnamed { font-style: italic; font-weight: 400; color: var(--muted-foreground) }
.you { margin-inline-start: .5rem }
tr:has(.you) { --row-background: color-mix(in oklab, var(--primary) 7%, var(--background)) }

.my-entry { display: flex; flex-flow: row wrap; align-items: center; gap: 1rem 1.25rem }
.my-entry > * { margin-block: 0 }
.my-entry > .boat { width: 4.5rem }
.my-entry .words { flex: 1 1 14rem }
.my-entry .words p { margin: .25rem 0 0; color: var(--muted-foreground) }
.my-entry form { flex: 1; max-width: none }
.my-entry fieldset { display: contents }

.craft-choices { display: grid; grid-template-columns: repeat(auto-fit, minmax(13rem, 1fr)); gap: .75rem }
.craft-choice { display: flex; align-items: center; gap: .75rem; padding: .75rem 1rem; border: 2px solid var(--border); border-radius: var(--radius); cursor: pointer }
.craft-choice:has(:checked) { border-color: var(--craft); background: color-mix(in oklab, var(--craft) 8%, transparent) }
.craft-choice .boat { width: 3.5rem }
.craft-choice span { font-weight: 600 }
.craft-choice small { display: block; font-weight: 400; color: var(--muted-foreground) }

.outcome { margin-inline-start: .5rem }
tr:has(.withdrawn) :is(.paddler, .leaves-at, .expected, .craft-label) { color: var(--muted-foreground); text-decoration: line-through }
