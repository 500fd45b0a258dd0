.grass { fill: none; stroke: #b3b483; stroke-linecap: round; }
.sand { fill: none; stroke: #d8c493; }
.water { fill: none; stroke: #bcd8d3; }
.flow-line { fill: none; stroke: #fff; stroke-dasharray: 26 14 6 18; opacity: .55; }
.current { fill: none; stroke: #4e8f9b; stroke-width: 2.5; stroke-linecap: round; }
.route { fill: none; stroke: var(--ink); stroke-width: 2; stroke-linejoin: round; }
.canoe { fill: #a9744a; stroke: #432616; stroke-width: 2; }
.rock { fill: #56646a; stroke: #fff9; }
.crocodile { fill: #486b36; }
.hippo { fill: #7d6a7c; }
.face { stroke: #221b24; stroke-width: 3.5; stroke-linecap: round; }
.mishap { fill: #ffcb3d; stroke: #a82a14; stroke-width: 2; stroke-linejoin: round; }
.crest { fill: #1d5f94; stroke: #fff; stroke-width: 3; stroke-linejoin: round; paint-order: stroke; }
.crest text { font: italic 600 14px var(--font-heading); text-anchor: middle; }
.drummer { fill: #6b4226; }
.drummer text { font: 600 16px var(--font-heading); text-anchor: middle; }
.bank-name { fill: var(--faded-ink); font: italic 14px var(--font-heading); }
