.ripple { fill: var(--glow); opacity: .5; }
.trough { fill: #06181d; opacity: .2; }
.foam { fill: var(--glow); opacity: .6; }
.sunken { opacity: .7; transform: scaleY(.4); }
.reeds { fill: var(--shore); }

.current {
  fill: none;
  stroke: var(--glow);
  stroke-width: 2.5;
  stroke-linecap: round;
  stroke-dasharray: 90 40 20 50;
}
