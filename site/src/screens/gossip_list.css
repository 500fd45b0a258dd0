.gossip { display: grid; grid-template-columns: minmax(0, 2fr) minmax(0, 3fr); gap: .7rem 1.4rem; }
.messages { width: auto; margin: 0; padding: 0; border-radius: var(--radius); max-height: max(13.5rem, 100dvh - 37rem); }
.verdict { color: var(--verdict); font-weight: 600; }

.story { padding: .8rem 1rem; border-radius: var(--radius); background: #f1e6cd; }
.story h3 { margin: .4rem 0 .6rem; font: 600 1.3rem var(--font-heading); }
.story p { margin: 0; font: 1.08rem / 1.35 var(--font-heading); }

.steps { display: flex; align-items: center; gap: .3rem; }
.steps h2 { margin: 0 auto 0 0; }
.steps button { border: 1px solid var(--rule); background: #fffcf4; }

@media (forced-colors: active) {
  .messages :global(tr:has([aria-current]) td) { forced-color-adjust: none; --ring: HighlightText; background: Highlight; color: HighlightText; }
  .row-link[aria-current], .verdict { background: none; color: inherit; }
}

@media (max-width: 860px) {
  .gossip { grid-template-columns: minmax(0, 1fr); }
  .messages { max-height: 24rem; }
}
