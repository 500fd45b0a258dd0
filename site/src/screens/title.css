.title {
  display: flex;
  flex-direction: column;
  align-items: center;
  gap: .7rem;
  min-height: 100dvh;
  padding: 7vh clamp(.75rem, 3vw, 2rem) clamp(.75rem, 3vw, 2rem);
  color: var(--on-fog);
  text-align: center;
}

h1 { margin: 0; font-size: clamp(2.4rem, 5.4vw, 5.5rem); line-height: 1.1; letter-spacing: -.02em; }
hgroup p { max-width: 29rem; margin: .8rem auto; color: inherit; font: italic 1.25rem / 1.4 var(--font-heading); text-wrap: balance; }
hgroup p, .title > small { color: inherit; text-shadow: 0 0 .6em var(--fog), 0 0 .3em var(--fog); }
.start { height: auto; padding: .8rem 2rem; border-radius: 2rem; font-size: 1.15rem; }

nav { display: grid; grid-template-columns: 1fr 1fr; gap: .6rem; width: 100%; max-width: 80rem; margin-top: auto; }

nav button {
  display: grid;
  justify-content: stretch;
  gap: .15rem;
  padding: 0 0 .7rem;
  overflow: hidden;
  border-radius: var(--radius);
  background: var(--paper);
  box-shadow: 0 4px 18px #0003;
  color: var(--ink);
  text-align: center;
  transition: translate .15s;
}

nav button:hover { translate: 0 -3px; }
nav b, .flood b { font: 600 clamp(1rem, 1.6vw, 1.2rem) var(--font-heading); }

.hour {
  margin-bottom: .4rem;
  padding: .4rem;
  background: linear-gradient(var(--sky), var(--fog));
  color: var(--on-fog);
  font-size: .72rem;
  letter-spacing: .18em;
  text-transform: uppercase;
}

.flood {
  display: flex;
  flex-wrap: wrap;
  align-items: center;
  justify-content: center;
  gap: .4rem .6rem;
  width: 100%;
  max-width: 80rem;
  padding: .55rem .9rem;
  border-radius: var(--radius);
  background: var(--paper);
  box-shadow: 0 4px 18px #0003;
  color: var(--ink);
}

.flood div { display: flex; flex: 1 1 16rem; flex-wrap: wrap; align-items: baseline; gap: 0 .8rem; text-align: left; }
.flood button { height: auto; min-height: 2.25rem; white-space: normal; }

/* The canoe shows between the second leg and the third. */
@media (min-width: 760px) {
  nav { grid-template-columns: 1fr 1fr 1.7fr 1fr 1fr; }
  nav button:nth-child(3) { grid-column: 4; }
}

@media (max-width: 759px) { nav { margin-top: .5rem; } }

@media (max-height: 480px) {
  .title { gap: .4rem; padding-top: .5rem; }
  hgroup p { margin: .3rem auto; font-size: 1rem; }
}
