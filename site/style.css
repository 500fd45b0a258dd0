@import "stet/look";

@palette { color: #a8401f; gray: warm }

:root {
  --font-heading: "Iowan Old Style", "Palatino Linotype", Palatino, Georgia, "Liberation Serif", serif;
  --radius: 10px;
  --paper: #faf3e3;
  --ink: #2c2119;
  --faded-ink: #6b5a49;
  --rule: #dccdae;
  --relay: #5b3a9e;
  --high: #d9780f;
  --low: #1f5f6b;
}

/* Each leg is paddled at its own time of day. */
.at-dawn { --sky: #c9c3cf; --fog: #f0dccb; --wisp: #fbeee0; --glow: #fff8e8; --water: #2c5a60; --shore: #34494a; --on-fog: #2c2119; }
.at-noon { --sky: #b4cfcb; --fog: #dfe8d6; --wisp: #f2f6e8; --glow: #fffff0; --water: #33583c; --shore: #2f4a35; --on-fog: #1f2a1d; }
.at-dusk { --sky: #bda3bd; --fog: #e5b08f; --wisp: #f3c9a4; --glow: #ffe9bd; --water: #3b3152; --shore: #3d2a3e; --on-fog: #2a1822; }
.at-night { --sky: #0c1428; --fog: #293a55; --wisp: #3d5170; --glow: #b7c9e6; --water: #060e1b; --shore: #080f1c; --on-fog: #f1ead9; }

/* The flood runs brown, under rain clouds. */
.at-flood { --sky: #97a1ab; --fog: #cdd0c8; --wisp: #e2e4dd; --glow: #f5f1e2; --water: #55432b; --shore: #343d36; --on-fog: #1e2220; }

.paddling { --high: #a8401f; }
.at-night .paddling { --low: #7cc7d2; --high: #ffb454; }

main { display: grid; grid-template-columns: minmax(0, 1fr); align-items: center; isolation: isolate; min-height: 100dvh; }

main { --secondary: #eee1c4; --accent: #eee1c4; --background: var(--paper); --border: var(--rule); }
dialog { background: var(--paper); color: var(--ink); }

/* A sheet of paper that's laid over the scene. */
.sheet {
  display: grid;
  grid-template-columns: minmax(0, 1fr);
  gap: 1rem;
  width: calc(100% - 1rem);
  margin: .5rem auto;
  padding: clamp(.9rem, 2.4vw, 1.6rem);
  border-radius: 14px;
  background: var(--paper);
  box-shadow: 0 10px 50px #0004;
  color: var(--ink);
}

.sheet h1 { margin: 0; outline: none; font-size: clamp(1.6rem, 4vw, 2.2rem); line-height: 1.15; }

.sheet h2, .kicker {
  margin: 0 0 .45rem;
  color: var(--faded-ink);
  font: 600 .74rem var(--font-sans);
  letter-spacing: .12em;
  text-transform: uppercase;
}

.kicker { color: var(--primary-text); }

/* These say how a message stood when it reached the canoe. */
.news-good { --verdict: #23694b; }
.news-stale { --verdict: #a35a00; }
.news-late { --verdict: #b02525; }
