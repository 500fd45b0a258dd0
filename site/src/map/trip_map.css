.map, .legend { --land: #f1e6cd; }

.map { position: relative; aspect-ratio: var(--map-width) / var(--map-height); overflow: hidden; border: 1px solid var(--rule); border-radius: var(--radius); }
.map svg { display: block; width: 100%; background: var(--land); }

/* The zoom buttons stand in a column, clear of the last labels. */
.map :global(div:has(> button)) { display: flex; flex-direction: column; }

.legend { display: flex; flex-wrap: wrap; gap: .1rem 1.2rem; margin: -.3rem 0 0; padding: 0; color: var(--faded-ink); font-size: .82rem; }
.legend li { display: flex; align-items: center; gap: .4rem; margin: 0; }
.key-route { width: 22px; border-top: 2px solid var(--ink); }
.key-stretch { width: 22px; height: 10px; background: var(--verdict); opacity: .5; }
.key-hops { width: 22px; border-top: 2px dashed var(--relay); }
.key-seen, .key-heard { width: 13px; height: 13px; border: 3px solid var(--relay); border-radius: 50%; }
.key-heard { background: var(--relay); }

/* Forced colors leave the map as it is, so each mark in its key keeps its color, on a bit of land. */
@media (forced-colors: active) {
  .legend li { forced-color-adjust: none; padding-left: 5px; gap: .7rem; background: linear-gradient(var(--land), var(--land)) 0 0 / 32px 100% no-repeat; color: CanvasText; }
  .key-seen, .key-heard { margin-inline: 4.5px; }
  .key-seen { background: #fff; }
}

/* A phone's frame is the shape of the part that TripMap opens on there. */
@media (max-width: 600px) { .map { aspect-ratio: 500 / var(--map-height); } }
