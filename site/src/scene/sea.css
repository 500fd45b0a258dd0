.sea { animation: clearing 2.5s ease-out; }
.sun { fill: #fffbe6; }
.sand { fill: #f3dca6; }
.land { fill: #24503f; }
.sail { fill: #7b3a22; }
.swell, .gull { fill: none; stroke-linecap: round; }
.whitecaps { stroke: #fff; opacity: .45; }
.glitter { stroke: #ffe9b0; stroke-dasharray: 46 14 18 10; opacity: .8; }
.gull { stroke: #39434b; stroke-width: 3.5; }

@media (prefers-reduced-motion: no-preference) {
  .swell { animation: roll 3.2s ease-in-out infinite alternate; }
  .gull { animation: soar 2.1s ease-in-out infinite alternate; }
}

@keyframes clearing { from { opacity: 0; } }
@keyframes roll { from { transform: translateX(-14px); } to { transform: translate(14px, 3px); } }
@keyframes soar { to { transform: translate(12px, -10px) scaleY(.55); } }
