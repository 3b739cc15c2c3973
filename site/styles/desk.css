/* The starter's desk. */
.finish-sheet { margin-bottom: 0; padding: 0; list-style: none }
.finish-row { display: grid; grid-template: "boat who verdict form menu" / auto 1fr auto auto auto; align-items: center; gap: .5rem 1rem; margin: 0; padding: .625rem 0; border-bottom: 1px solid var(--border) }
.finish-row .who { grid-area: who; display: grid; min-width: 0; overflow-wrap: anywhere }
.finish-row .verdict { grid-area: verdict }
.finish-row form { grid-area: form; max-width: 18rem }
.finish-row > button { grid-area: menu }
@media (max-width: 40rem) {
  .finish-row { grid-template: "boat who verdict" "boat form menu" / auto 1fr auto; column-gap: .75rem }
  .finish-row > .boat { grid-area: boat }
  .finish-row :is(.verdict, .icon) { justify-self: end }
}

/* Its height is fixed, so that the buttons under it stay still as its words change. */
.clock-face { flex-wrap: nowrap; gap: 1rem; height: 8.5rem; padding-block: 0; overflow: hidden; font-variant-numeric: tabular-nums }
.clock-face :is(p, h2) { margin: 0 }
.reading { font-size: clamp(2.75rem, 9vw, 4.5rem); font-weight: 700; line-height: 1 }
.next-up { min-width: 0; text-align: end }
.next-up h2 { font-family: var(--font-sans); font-size: clamp(1.125rem, 4vw, 2rem) }
.next-up p { font-size: clamp(1rem, 3vw, 1.375rem) }
.next-up .go { color: #ffcf5c }

.taps { display: grid; grid-template-columns: repeat(auto-fill, minmax(min(9.5rem, 30%), 1fr)); gap: .5rem }
/* Two thumbs are two taps, and never a pinch. */
.tap { display: grid; justify-items: center; gap: .125rem; height: auto; padding: .625rem .25rem; border: 2px solid var(--craft); border-radius: var(--radius); background: color-mix(in oklab, var(--craft) 10%, var(--background)); font-variant-numeric: tabular-nums; touch-action: pan-y }
.tap strong { max-width: 100%; overflow: hidden; font-size: 1.125rem; text-overflow: ellipsis; white-space: nowrap }
.tap small { font-size: .8125rem; white-space: nowrap }
.tap:disabled { border-color: var(--border); background: none; color: var(--muted-foreground); opacity: 1 }

.unsaved-taps li small { white-space: normal }
