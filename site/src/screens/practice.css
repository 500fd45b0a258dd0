.practice { display: grid; grid-template-columns: repeat(auto-fit, minmax(min(20rem, 100%), 1fr)); gap: .6rem; }
section { padding: .8rem; border-radius: var(--radius); background: #f1e6cd; }
p { margin: 0; font: italic 1.05rem / 1.25 var(--font-heading); }

.drums { display: flex; align-items: center; gap: .6rem; }
.heard { min-width: 0; margin-left: .3rem; overflow: hidden; }

.drum {
  position: relative;
  display: grid;
  flex: none;
  place-content: center;
  gap: 0;
  width: var(--size);
  height: var(--size);
  border: 6px solid var(--tone);
  border-radius: 50%;
  background: radial-gradient(#d9b98a, #f7e8c8 55%, #e2c79a);
  box-shadow: 0 5px 0 #5e351d;
  font-weight: 600;
  line-height: 1.2;
  text-align: center;
  touch-action: manipulation;
}

.drum-low { --size: clamp(4.6rem, 9vw, 6rem); --tone: var(--low); }
.drum-high { --size: clamp(3.8rem, 7vw, 4.6rem); --tone: var(--high); }
.drum i { position: absolute; inset: 0; border-radius: 50%; background: var(--tone); opacity: 0; pointer-events: none; animation: struck .35s ease-out; }

.answers { display: flex; flex-wrap: wrap; gap: .35rem; margin-top: .6rem; }
.quiz button { border: 1px solid var(--rule); background: #fffcf4; }
.quiz button:enabled:hover { border-color: var(--primary); }

@keyframes struck { from { opacity: .7; transform: scale(.3); } }
