.sheet { max-width: 60rem; }
.advice { max-width: 48rem; margin: .4rem 0 0; font: 1.15rem / 1.4 var(--font-heading); }
.warning-note { margin: .3rem 0 0; color: var(--primary-text); font-weight: 600; }
.rules { display: grid; grid-template-columns: 1fr 1fr; gap: .4rem 1.6rem; margin: 0; padding: 0; list-style: none; }
.rules li { margin: 0; }
.phrases { display: grid; grid-template-columns: repeat(4, 1fr); gap: .6rem; }

.phrase {
  display: flex;
  flex-wrap: wrap;
  align-content: start;
  align-items: center;
  gap: .2rem .4rem;
  padding: .55rem .75rem;
  border: 1px solid var(--rule);
  border-radius: var(--radius);
  background: #fffcf4;
  text-align: left;
}

.phrase:hover { border-color: var(--primary); }
.phrase:active { background: var(--rule); }
.phrase b { margin-right: auto; font: 600 1.3rem var(--font-heading); }
.phrase small { width: 100%; color: var(--faded-ink); }
.written { width: 100%; font-size: 1.15rem; }

.call { display: flex; flex-wrap: wrap; align-items: center; gap: .3rem .8rem; margin: .6rem 0 0; }
.call button { border: 1px solid var(--rule); background: #fffcf4; }
.call button:hover { border-color: var(--primary); }
.call span { flex: 1 1 16rem; color: var(--faded-ink); }

footer { display: flex; flex-wrap: wrap; align-items: center; justify-content: end; gap: .5rem; }
.keys { display: flex; flex-wrap: wrap; gap: .3rem .6rem; margin: 0 auto 0 0; color: var(--faded-ink); }

@media (max-width: 700px) {
  .rules { grid-template-columns: 1fr; }
  .phrases { grid-template-columns: 1fr 1fr; }
  .phrase b { font-size: 1.1rem; }
  .phrase:has(.badge) :global(svg) { display: none; }
}
