@import "stet/look";
@import "./styles/boats.css";
@import "./styles/banners.css";
@import "./styles/entries.css";
@import "./styles/charts.css";
@import "./styles/desk.css";

@palette { color: #0b6a85 }

:root { --font-size: 16px; --radius: 10px; --font-heading: Georgia, "Iowan Old Style", "Noto Serif", serif }
main.flow > section:not(.card), .columns > section { border-top: 0; padding-top: 0 }
main section > h2, main section > hgroup > h2, .my-entry h2 { font-size: 1.5rem }
h2 { font-family: var(--font-heading) }
hgroup .badge { margin-inline-start: .25rem }

.welcome { display: grid; grid-template-columns: repeat(auto-fit, minmax(min(24rem, 100%), 1fr)); align-items: center; align-content: center; gap: 2rem; max-width: 66rem; min-height: 100dvh; margin-inline: auto; padding: 1rem }
main.welcome .harbor { padding-block: min(4rem, 7vw) min(12rem, 26vw) }
.sign-in { width: 100%; max-width: 24rem; margin-inline: auto }
.signed-out { visibility: hidden }
.sign-in-again { width: 26rem; border: 0; background: none; box-shadow: none }
.sign-in-again[open] { display: grid; gap: 1rem }
.sign-in-again > .row { order: -1 }
.sign-in-again::backdrop { background: var(--background) }
fieldset[name=code] { display: contents }

main.narrow > .card { max-width: 32rem }
.me { display: flex; align-items: center; gap: .5rem; color: inherit; text-decoration: none }
.notes { max-width: 60ch; white-space: pre-line; overflow-wrap: anywhere }

@media print {
  .tools, .my-entry, .chase, .you, .shell > header { display: none !important }
  main tr:has(.you) { --row-background: transparent }
  .headline, .water { print-color-adjust: exact }
}
