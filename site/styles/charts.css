/* The charts are lanes of water. The backdrop lies under the tracks, between the names and the notes. */
.water {
  --water: light-dark(#e4f3f7, #0d2731);
  --ripple: light-dark(#bcdbe5, #1f4553);
  --names: 10rem;
  --notes: 7rem;
  --stern: 3rem;
  position: relative;
  margin: 0;
  padding: 2.75rem 1.25rem 1rem;
  border-radius: calc(var(--radius) * 1.5);
  background: var(--water);
  font-variant-numeric: tabular-nums;
}
.water .lanes { position: relative }
.water ol { margin: 0; padding: 0; list-style: none }
.water figcaption { margin-top: .75rem; font-size: .875rem; color: var(--muted-foreground) }
.backdrop { position: absolute; inset: 0 var(--notes) 0 calc(var(--names) + var(--stern)) }
.pack { position: absolute; inset-block: 0; background: color-mix(in oklab, var(--primary) 9%, transparent) }
.tick { position: absolute; inset-block: 0; border-left: 1px solid var(--ripple) }
.tick span { position: absolute; bottom: calc(100% + .4rem); translate: -50%; font-size: .8125rem; white-space: nowrap; color: var(--muted-foreground) }
.tick.line { border-left: 2px dashed var(--foreground); translate: -1px }
.tick.line span { font-weight: 700; color: var(--foreground) }
.lane { position: relative; display: grid; grid-template-columns: var(--names) 1fr var(--notes); align-items: center; min-height: 2.5rem; margin: 0; border-bottom: 1px solid color-mix(in oklab, var(--ripple) 55%, transparent) }
.lane .name { display: flex; line-height: 1.2; overflow-wrap: anywhere }
.lane .name b { flex: none; min-width: 1.75em; color: var(--muted-foreground) }
.lane .note { text-align: end; font-size: .875rem; white-space: nowrap; color: var(--muted-foreground) }
.lane.mine :is(.name, .note) { font-weight: 700; color: var(--foreground) }
.track { position: relative; height: 100%; margin-left: var(--stern) }
.wake { position: absolute; bottom: .3rem; height: 3px; border-radius: 2px; background: var(--craft); opacity: .4 }
.bow { position: absolute; bottom: .3rem; display: flex; translate: -100% }
@media (max-width: 40rem) {
  .water { --names: 0rem; --notes: .75rem; --stern: 2.5rem; padding-inline: .75rem }
  .lane { grid-template: minmax(1.5rem, auto) 1.9rem / 1fr auto }
  .lane .track { grid-area: 2 / 1 / 3 / 3; margin-right: var(--notes) }
  .lane :is(.name, .note) { justify-self: start; max-width: 100%; padding-inline: .2rem; font-size: .8125rem; background: var(--water); border-radius: 4px }
  .pack { display: none }
  .lane .boat { width: 2.4rem }
  .chase .lane .note { margin-right: 1rem }
  .tick span { font-size: .75rem }
}

.chase { margin-block: 1rem }
.scrubber { display: flex; flex-wrap: wrap; align-items: center; gap: .25rem 1rem; font-weight: 400; color: inherit }
.scrubber span { min-width: 15em }
.scrubber b { color: var(--foreground) }
.scrubber input { flex: 1 1 12rem; width: auto }
