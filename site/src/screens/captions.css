/* Where there isn't room for everything, this gives way, so that the buttons never move. */
.captions { min-height: 0; text-align: center; pointer-events: none; }
p { margin: 0; }

.in-the-air {
  display: grid;
  grid-template-columns: 1fr 1fr;
  place-items: center start;
  gap: .75rem;
  height: 2rem;
  font: italic 1.15rem var(--font-heading);
}

.in-the-air > span { justify-self: end; }

.words { display: flex; justify-content: center; gap: clamp(1rem, 4vmin, 2rem); font-size: clamp(.9rem, 2.6vmin, 1.3rem); }
.words b { display: block; font: 600 clamp(2.3rem, 9vmin, 4.5rem) / 1.2 var(--font-heading); }
.age { margin-top: .4rem; font: italic 1.1rem var(--font-heading); }

@media (max-height: 480px) {
  .in-the-air { height: 1.5rem; font-size: 1rem; }
  .words b { font-size: 1.6rem; }
  .age { margin-top: 0; font-size: .9rem; }
}
