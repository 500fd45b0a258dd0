circle { fill: none; stroke: var(--on-fog); stroke-width: 7; opacity: 0; animation: ring .9s ease-out; }

@keyframes ring { from { opacity: .4; transform: scale(.05); } }
