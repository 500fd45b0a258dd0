.beats {
  display: inline-flex;
  gap: .16em;
  max-width: 100%;
  height: 1.5em;
  padding: 0 .2em;
  background: linear-gradient(#8886, #8886) center / 100% 1px no-repeat;
  vertical-align: middle;
}

i { width: .72em; height: .72em; border-radius: 50%; }
.rest { width: .72em; }
.high { border-radius: 0; background: var(--high); clip-path: polygon(50% 0, 100% 92%, 0 92%); }
.low { align-self: end; background: var(--low); }
.faint { align-self: center; background: currentColor; opacity: .35; filter: blur(2px); }

/* Forced colors would paint over the beats, so they take the theme's own, on a ground like text's. */
@media (forced-colors: active) {
  .beats { --high: CanvasText; --low: CanvasText; forced-color-adjust: none; background-color: Canvas; color: CanvasText; }
  .faint { opacity: .7; }
}
