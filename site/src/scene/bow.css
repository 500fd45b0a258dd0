.inlay { fill: none; stroke: #f1dcb2; stroke-width: 6; stroke-dasharray: 1 17; stroke-linecap: round; }

.wake {
  fill: none;
  stroke: var(--glow);
  stroke-width: 4;
  stroke-linecap: round;
  stroke-dasharray: 70 24 14 32;
  opacity: .35;
}

.paddle { opacity: 0; transform-origin: 170px 1120px; animation: pull .75s ease-in-out; }

.splash {
  fill: none;
  stroke: var(--glow);
  stroke-width: 5;
  opacity: 0;
  transform-origin: 370px 850px;
  animation: spread .75s ease-out;
}

@media (prefers-reduced-motion: no-preference) {
  .bobbing { transform-origin: 800px 1100px; animation: bob 2.6s ease-in-out infinite alternate; }
}

@keyframes bob { from { transform: rotate(-.6deg); } to { transform: translateY(9px) rotate(.6deg); } }
@keyframes spread { from { opacity: .8; transform: scale(.2); } to { transform: translateY(70px) scale(1.4); } }

@keyframes pull {
  from { transform: translate(30px, -10px) rotate(4deg); }
  12%, 70% { opacity: 1; }
  to { transform: translate(-70px, 110px) rotate(-6deg); }
}
