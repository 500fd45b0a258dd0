.paddling {
  position: fixed;
  inset: 0;
  display: flex;
  flex-direction: column;
  gap: .75rem;
  padding: clamp(.6rem, 2.5vmin, 1.5rem);
  color: var(--on-fog);
  outline: none;
  user-select: none;
  -webkit-user-select: none;
}

/* Once a sliding thumb starts a scroll or a zoom, the browser keeps every press from the page. So
   those are allowed only to leave a zoom, or to scroll a pause whose text is too large to fit. */
.paddling:not(.zoomed), .paddling:not(.zoomed) :global(dialog)::backdrop { touch-action: none; }

/* The pause fits the two smallest screens, which are 320 by 460 upright and 568 by 280 sideways.
   They're given in ems of 16 pixels, so that larger text needs a larger screen. */
@media (min-width: 20em) and (min-height: 28.75em), (min-width: 35.5em) and (min-height: 17.5em) {
  .paddling:not(.zoomed) :global(dialog) { touch-action: none; }
}

header { display: flex; align-items: start; gap: .5rem; }
h1 { margin: 0; font-size: clamp(1rem, 4vw, 1.4rem); }

.progress { flex: 0 1 15rem; margin-right: auto; font-size: .85rem; font-variant-numeric: tabular-nums; }
.progress progress { display: block; width: 100%; height: 5px; margin: .35rem 0; forced-color-adjust: none; }

.reminder { display: flex; flex-wrap: wrap; justify-content: center; gap: .3rem 1.1rem; margin: 0; padding: 0; font-size: .85rem; }
.reminder li { display: grid; justify-items: center; margin: 0; }

@media (min-width: 1150px) { .reminder { margin: -4.6rem auto 3rem; } }
@media (max-width: 560px), (max-height: 480px) { header :global(button span) { display: none; } }
@media (max-width: 560px) { .reminder { display: grid; grid-template-columns: repeat(4, auto); } }

@media (max-height: 480px) and (min-width: 780px) {
  .progress { flex-basis: 12rem; }
  .reminder { column-gap: .6rem; margin: -4.1rem auto 0; font-size: .75rem; }
}

.notice { margin: auto 0 0; text-align: center; }
.notice span { display: inline-block; padding: .5rem 1.1rem; border-radius: 2rem; background: #21160fd9; color: var(--paper); font-size: 1.1rem; }

footer { display: flex; gap: clamp(.4rem, 1.5vw, 1rem); }
.choices { justify-content: end; }
h2 { font: 600 1.6rem var(--font-heading); }

.control {
  display: flex;
  flex-direction: column;
  gap: .15rem;
  width: clamp(4.4rem, 12vmin, 6rem);
  height: clamp(4.4rem, 12vmin, 6rem);
  padding: 0;
  border: 2px solid #faf3e366;
  border-radius: 50%;
  background: #21160fb0;
  color: var(--paper);
  font-size: 1rem;
  touch-action: none;
}

.control:nth-child(3) { margin-left: auto; }
.control:active, .control[aria-pressed="true"] { background: var(--paper); color: var(--ink); }

@media (max-height: 480px) {
  .paddling { gap: .25rem; }
  .paddling :global(dialog) { padding-block: .75rem; }
  .paddling :global(dialog > :is(p, footer)) { margin-block: .5rem 0; }
  .notice span { padding: .3rem .8rem; border-radius: 1rem; font-size: .9rem; line-height: 1.25; }
}

/* A phone that's held sideways has room for a notice only between the two pairs of buttons. */
@media (max-height: 480px) and (min-width: 561px) {
  .notice { position: absolute; inset: auto 11rem .6rem; }
  .paddling > footer { margin-top: auto; }
}
