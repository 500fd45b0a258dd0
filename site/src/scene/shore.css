.village { fill: var(--shore); }

.arm {
  fill: none;
  stroke: var(--shore);
  stroke-width: 8;
  stroke-linecap: round;
  stroke-linejoin: round;
}
