/* Each craft keeps its color in every drawing and chart. */
.kayak { --craft: light-dark(#dc5a1e, #ff9558) }
.paddleboard { --craft: light-dark(#0b8f83, #3fd6c5) }
.rowboat { --craft: light-dark(#6a55c9, #ac9cff) }
.boat { flex: none; width: 2.75rem; height: auto; fill: currentColor }
.boat .hull { fill: var(--craft) }
.boat .limbs { fill: none; stroke: currentColor; stroke-width: 1.8; stroke-linecap: round; stroke-linejoin: round }
.craft-label { display: inline-flex; align-items: center; gap: .5em; vertical-align: middle; white-space: nowrap }
.craft-label .boat { width: 2.2em }
