.sheet { max-width: 76rem; gap: .7rem; animation: unfold .8s ease-out; }

header { display: flex; flex-wrap: wrap; align-items: center; gap: .5rem; }
header > div { flex: 1 1 22rem; }

.map { overflow: hidden; border: 1px solid var(--rule); border-radius: var(--radius); }
.map svg { display: block; width: 100%; background: #f1e6cd; }

@keyframes unfold { from { opacity: 0; } }
