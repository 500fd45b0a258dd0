.scene { position: fixed; inset: 0; z-index: -1; overflow: hidden; background: var(--fog); }
svg { display: block; width: 100%; height: 100%; }

/* A phone on its side gives up some of the canoe, to keep some sky for the words. */
@media (max-height: 480px) { svg { height: 120%; } }

.sky { stop-color: var(--sky); }
.fog { stop-color: var(--fog); }
.water { stop-color: var(--water); }
.glow { stop-color: var(--glow); }

.wisp {
  position: absolute;
  inset: 36% 30% 36% -20%;
  background: radial-gradient(closest-side, var(--wisp), transparent);
  opacity: .5;
}

.wisp:nth-of-type(2) { inset: 42% -25% 30% 40%; --period: 13s; }
.wisp:nth-of-type(3) { inset: 60% 55% 12% -25%; --period: 9s; opacity: .35; }
.wisp:nth-of-type(4) { inset: 64% -15% 6% 50%; --period: 21s; opacity: .3; }

@media (prefers-reduced-motion: no-preference) {
  .wisp { animation: waft var(--period, 17s) ease-in-out infinite alternate; }
  .jolted svg { animation: jolt .5s ease-out; }
}

@keyframes waft { to { transform: translateX(22%) scale(1.15, 1.3); } }

@keyframes jolt {
  15% { transform: scale(1.06) rotate(1.4deg); }
  45% { transform: scale(1.04) rotate(-.9deg); }
  75% { transform: scale(1.02) rotate(.4deg); }
}
