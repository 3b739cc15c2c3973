/* The starter's desk. */
#desk { --header: 3.25rem; scroll-margin-top: var(--header) }  /* The look's header stays in view. */
.finish-sheet { margin-bottom: 0; padding: 0; list-style: none }
.finish-row { display: grid; grid-template: "boat who verdict form menu" / auto 1fr auto auto auto; align-items: center; gap: .5rem 1rem; margin: 0; padding: .625rem 0; border-bottom: 1px solid var(--border) }
.finish-row .who { grid-area: who; display: grid; min-width: 0; overflow-wrap: anywhere }
.finish-row .verdict { grid-area: verdict }
.finish-row form { grid-area: form; max-width: 18rem }
.finish-row > button { grid-area: menu }
@media (max-width: 40rem) {
  .finish-row { grid-template: "boat who verdict" "boat form menu" / auto 1fr auto; column-gap: .75rem }
  .finish-row > .boat { grid-area: boat }
  .finish-row :is(.verdict, .icon) { justify-self: end }
}

/* Its height is fixed, so that the buttons under it stay still as its words change. */
.clock-face { flex-wrap: nowrap; gap: 1rem; height: 8.5rem; padding-block: 0; overflow: hidden; font-variant-numeric: tabular-nums }
.clock-face :is(p, h2) { margin: 0 }
.reading { font-size: clamp(2.75rem, 9vw, 4.5rem); font-weight: 700; line-height: 1 }
.next-up { display: grid; flex: 1; align-content: center; align-self: stretch; min-width: 0; min-height: 0; line-height: 1.2; text-align: end }
/* A roll call names the boats that fit these heights, of two lines and one, with some to spare. */
.next-up h2 { max-height: 2.6em; font-family: var(--font-sans); font-size: clamp(1.125rem, 4vw, 2rem); line-height: inherit }
.next-up p { max-height: 1.4em; font-size: clamp(1rem, 3vw, 1.375rem); line-height: inherit; overflow-wrap: anywhere }
.next-up .go { color: #ffcf5c }
.roll-call { display: block }
@media (max-width: 40rem) {
  .clock-face { flex-direction: column; align-items: stretch; justify-content: center; gap: 0; padding: .5rem 1rem }
  .clock-face .time { display: flex; align-items: baseline; justify-content: space-between }
  .reading { font-size: 2.75rem }
  .next-up { text-align: start }
  .next-up h2 { font-size: 1.125rem }
}

.timing { --gap: 1rem }
.taps { display: grid; grid-template-columns: repeat(auto-fill, minmax(min(11rem, 45%), 1fr)); gap: .5rem }
/* Its rows are fixed, so that no name can move a button. Two thumbs are two taps, and never a pinch. */
.tap { container-type: inline-size; display: grid; grid-template: 2.75rem 1.25rem / auto auto; place-content: center; place-items: center; gap: .125rem .375rem; height: auto; padding: .25rem .25rem .5rem; border: 2px solid var(--craft); border-radius: var(--radius); background: color-mix(in oklab, var(--craft) 10%, var(--background)); font-variant-numeric: tabular-nums; touch-action: pan-y }
/* It has two lines, and ten of the widest letters fit on each. */
.tap strong { grid-column: span 2; display: -webkit-box; width: 100cqi; overflow: hidden; font-size: min(1.125rem, 9.5cqi); line-height: 1.2; text-align: center; white-space: normal; overflow-wrap: anywhere; -webkit-box-orient: vertical; -webkit-line-clamp: 2 }
.tap .boat { justify-self: end; width: clamp(1rem, 100cqi - 7.5rem, 2rem) }
.tap small { justify-self: start; font-size: .8125rem; white-space: nowrap }
.tap:disabled { border-color: var(--border); background: none; color: var(--muted-foreground); opacity: 1 }
.tap.next { border-style: dashed; border-color: var(--foreground); color: var(--foreground) }
.tap.called { border-color: #2b1f00; background: #ffcf5c; color: #2b1f00 }
.tap:is(.next, .called) small { font-weight: 700; color: inherit }

.unsaved li small { white-space: normal }

/* The list is one row however many wait, so that a new crossing moves nothing under it. */
.crossings-head { display: flex; flex-wrap: wrap; align-items: center; gap: .25rem .5rem; font-variant-numeric: tabular-nums }
.crossings-head h2 { flex: 1; margin: 0; font-size: 1.5rem }
.waiting { display: flex; align-items: center; gap: .5rem; width: 100%; height: 3.75rem; margin: 0; padding: 0 .25rem; overflow-x: auto; list-style: none }
.waiting li { flex: none; margin: 0 }
.waiting button { height: 2.75rem; font-weight: 700 }
.waiting [aria-current] { background: var(--primary); color: var(--primary-foreground) }
.naming .crossings-head { position: sticky; top: var(--header); z-index: 1; margin-bottom: .5rem; background: var(--background) }
.naming h2 { display: flex; align-items: center; height: 3rem; font-family: var(--font-sans); font-size: clamp(1rem, 4.6vw, 1.5rem); line-height: 1.2 }
:root:has(.naming) { scroll-padding-top: 10.5rem }
/* These are filled and rounded, where the buttons that time a boat are outlined. */
.tap.choice { grid-template-columns: auto; border: 2px dashed var(--border); border-radius: 1.75rem; background: none; color: var(--muted-foreground) }
.tap.choice strong { grid-column: auto }
.tap.choice small { justify-self: center; color: inherit }
button.tap.choice { border: 2px solid var(--primary); background: var(--primary); color: var(--primary-foreground) }

/* Nothing is left under "Boat across", or drawn over it. Without it, messages go where the look puts them. */
:root:has(.across) { --across-top: calc(10.5rem + env(safe-area-inset-bottom)); --notices-top: .25rem; --notices-bottom: auto; --above-across: auto 1rem var(--across-top) auto; scroll-padding-bottom: var(--across-top) }
main:has(.across) { padding-bottom: 8rem }
#notices { top: var(--notices-top, revert-layer); bottom: var(--notices-bottom, revert-layer) }
.toasts { --toasts-inset: var(--above-across) }
/* On a phone the tabs give way to a blank strip, where a near miss does nothing. That also keeps the button
   away from the browser's own Back. It's as high as the look's bars without the header. */
@media (max-width: 48rem) { .shell:has(.across) > header > nav { display: none } }
main > .across { position: fixed; inset: auto 0 0; z-index: 2; display: grid; grid-template: 1.75rem 4.25rem / minmax(0, 34rem) 6rem; justify-content: center; gap: 0 .75rem; margin: 0; padding: 0 1rem calc(.5rem + max(0px, var(--look-bars) - var(--header))); border-top: 1px solid var(--border); background: var(--background); font-variant-numeric: tabular-nums; touch-action: pan-y }
.across p { grid-column: span 2; align-self: center; margin: 0; font-size: .875rem; white-space: nowrap; color: var(--muted-foreground) }
.across a { font-weight: 700 }
.across button { height: 100%; white-space: normal; scale: none; transform: none }
.across .sunny { padding: 0; font-size: 1.5rem; touch-action: pan-y; user-select: none }
@media print { main > .across { display: none } }
