.message { cursor: pointer; }
.stretch { fill: none; stroke: var(--verdict); stroke-width: 11; stroke-linejoin: round; opacity: .45; }
.leader { stroke: var(--verdict); opacity: .3; }
.message circle { fill: var(--verdict); }
.count { fill: #fff; font-size: 11px; font-weight: 600; text-anchor: middle; }
.said { fill: var(--verdict); font: italic 14px var(--font-heading); }

.chosen .leader, .message:hover .leader { opacity: 1; }
.chosen circle { stroke: var(--ink); stroke-width: 3; }
.chosen .said { font-weight: 700; }

.journey { fill: none; stroke: var(--relay); stroke-width: 2; pointer-events: none; }
.sight-line { stroke-dasharray: 0 6; stroke-linecap: round; }
.hops { stroke-dasharray: 9 5; }
.halo { fill: var(--relay); fill-opacity: .12; }
.seen { fill: #fff; stroke-width: 3; }
.heard { fill: var(--relay); stroke: #fff; }

@media (prefers-reduced-motion: no-preference) { .hops { animation: travel .7s linear 8; } }

@keyframes travel { to { stroke-dashoffset: -14; } }
