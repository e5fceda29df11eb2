.record { width: min(36rem, 100vw - 1.5rem); max-width: none; }
header { display: flex; align-items: center; justify-content: space-between; }
h2 { font-size: 1.5rem; }
figure { --gutter: 3.2rem; margin: 1.25rem 0 0.25rem; }
.meter { height: 8rem; }
path { fill: none; stroke: var(--straw); stroke-width: 3; stroke-linejoin: round; vector-effect: non-scaling-stroke; }
.claim { position: absolute; width: 11px; height: 11px; translate: -50% 50%; border-radius: 50%; background: var(--foreground); }
li { min-height: 0; padding-block: 0.4rem; }
.state { font-size: 0.85rem; text-align: end; }
.withdrawn { white-space: normal; }
