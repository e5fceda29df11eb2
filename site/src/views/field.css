.field { --gutter: 3.9rem; overflow-x: clip; }
.tracks { position: relative; padding-top: 1.5rem; }
.stalks { height: clamp(12rem, 30vh, 22rem); }
.excess { height: 5rem; margin-bottom: 0.75rem; }

h4 { position: relative; margin: 0.3rem 0 0.5rem var(--gutter); font: 600 0.78rem var(--font-sans); }
h4 span { color: var(--muted-foreground); font-weight: 400; }

.backdrop { position: absolute; inset: 0 0 -0.3rem var(--gutter); }
.run-band { position: absolute; inset-block: 0; border-top: 2px solid var(--bad); background: var(--bad-wash); }
.run-band span {
  position: absolute;
  top: 0.15rem;
  left: 50%;
  translate: -50% 0;
  color: var(--bad);
  font-size: 0.78rem;
  font-weight: 700;
  white-space: nowrap;
}

path { fill: none; }
.stalk { stroke: var(--straw); stroke-width: 0.9; }
.is-zoomed .stalk { stroke-width: 0.5; }
.total, .climb { vector-effect: non-scaling-stroke; stroke-linejoin: round; }
.total { stroke: var(--ordinary); stroke-width: 1.5; }
.climb { stroke: var(--bad); stroke-width: 2.5; }

.failure {
  position: absolute;
  width: 9px;
  height: 9px;
  translate: -50% 50%;
  border: 1px solid var(--card);
  border-radius: 50%;
  background: var(--ordinary);
}
.failure.in-run { background: var(--bad); }
.is-dimmed { opacity: 0.2; }

.lane { position: relative; height: 1.2rem; margin: 3px 0 0 var(--gutter); font-size: 0.68rem; line-height: 1.2rem; }
.supplier {
  position: absolute;
  right: calc(100% + 0.4rem);
  max-width: calc(var(--gutter) + 0.3rem);
  overflow: hidden;
  color: var(--muted-foreground);
  text-overflow: ellipsis;
  white-space: nowrap;
}
.left-out { margin: 0.5rem 0 0 var(--gutter); color: var(--muted-foreground); font-size: 0.78rem; }
.lot {
  position: absolute;
  container-type: inline-size;
  height: 100%;
  margin-right: 2px;
  overflow: hidden;
  border-radius: 3px;
  background: var(--grid);
  color: var(--muted-foreground);
  text-align: center;
  white-space: nowrap;
}
.lot.is-blamed { background: var(--bad); color: var(--card); font-weight: 700; }

/* A lot that has no room for its whole code shows none of it. */
@container (width < 3em) {
  .lot span { opacity: 0; }
}

@media (max-width: 40rem) {
  .field { --gutter: 3.3rem; }
  .tracks :global(.axis span:nth-child(even)) { display: none; }
  .failure { width: 7px; height: 7px; }
  .lot { font-size: 0.55rem; }
}
