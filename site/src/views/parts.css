.parts { display: grid; gap: 0.15rem; }
.flag { color: var(--bad); font-size: 0.68rem; font-weight: 700; text-transform: uppercase; white-space: nowrap; }
.filtered { color: var(--straw); font-size: 0.8rem; }

/* A long list scrolls by itself, so that the slider under it stays in sight. */
@media (width >= 64rem) {
  .is-long { grid-auto-rows: max-content; min-height: 10rem; overflow-y: auto; font-size: 0.85rem; }
  .is-long .part { row-gap: 0.1rem; padding-block: 0.15rem 0.3rem; }
}

@media (width < 64rem) {
  .parts { grid-template-columns: repeat(auto-fill, minmax(10rem, 1fr)); font-size: 0.85rem; }
  h2, .filtered { grid-column: 1 / -1; }
  .part { position: relative; padding-top: 1rem; }
  .flag { position: absolute; top: 0.25rem; left: 0.65rem; font-size: 0.6rem; }
}
