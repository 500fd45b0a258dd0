header { display: grid; justify-items: center; align-content: start; gap: .6rem; padding: 4vh .75rem 1rem; color: var(--on-fog); text-align: center; }
header p, header .kicker { margin: 0; color: inherit; }
h1 { margin: 0; outline: none; font-size: clamp(1.8rem, 4vw, 3rem); line-height: 1.1; }
.summary { font: italic 1.25rem / 1.4 var(--font-heading); text-wrap: balance; }
.choices { display: flex; flex-wrap: wrap; justify-content: center; gap: .5rem; }

/* Short of the sea, a palm can stand anywhere behind the words, so they're set on paper. */
.ending:not(.at-sea) header {
  width: calc(100% - 1rem);
  max-width: 34rem;
  margin: .5rem auto 0;
  padding: 1rem .5rem;
  border-radius: 14px;
  background: var(--paper);
  color: var(--ink);
}

/* The sea has the window to itself, apart from the top of the sheet. */
.at-sea header { min-height: 88dvh; }
.at-sea h1 { font-size: clamp(2.6rem, 11vmin, 6rem); }

.sheet { max-width: 76rem; gap: .7rem; }
.sheet:not(:has(h2)) { max-width: 34rem; }
.reaches { width: 100%; max-width: 30rem; margin: 0 auto; }
.landings { width: auto; margin: 0; padding: 0; border-radius: var(--radius); }
.landings :global(tr > :last-child) { padding-right: 1.2rem; }
.total { margin: .5rem 0 0; font: 1.15rem var(--font-heading); text-align: center; }
