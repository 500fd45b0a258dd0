.sheet { max-width: 76rem; gap: .7rem; animation: unfold .8s ease-out; }

header { display: flex; flex-wrap: wrap; align-items: center; gap: .5rem; }
header > div { flex: 1 1 22rem; }

@keyframes unfold { from { opacity: 0; } }
