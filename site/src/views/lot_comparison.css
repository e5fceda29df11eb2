/* The curves go under the table unless there's room for all of its columns beside them. */
.comparison { display: flex; flex-wrap: wrap; align-items: start; gap: 1.25rem 2.5rem; }
.comparison > div { flex: 3 1 43rem; min-width: 0; }
.lot-name { color: var(--muted-foreground); }
.lot-name b { color: var(--foreground); }
.lot-name.is-blamed b { color: var(--bad); }
.comparison :global(tr:has(.is-blamed)) { --row-background: color-mix(in srgb, var(--bad) 9%, var(--card)); }

figure { flex: 2 1 19rem; min-width: 0; padding-right: 0.75rem; }
.curves { height: 10rem; margin-top: 0.8rem; }
.curves :global(svg) { overflow: visible; }
.color-0 { --line: light-dark(#1f8a7d, #5fd0c2); }
.color-1 { --line: light-dark(#7a55b3, #bfa1ee); }
.color-2 { --line: light-dark(#5c5a54, #c8c4ba); }
.color-3 { --line: light-dark(#6f8f1f, #b3d45e); }
.color-4 { --line: light-dark(#b0529b, #eb9bd9); }
.is-blamed { --line: var(--bad); }
.line { fill: none; stroke: var(--line); stroke-width: 1.75; vector-effect: non-scaling-stroke; }
.line.is-blamed { stroke-width: 3; }

.legend { margin-left: var(--gutter); font-size: 0.78rem; }
.key { display: inline-flex; align-items: center; gap: 0.35rem; }
.key svg { width: 28px; height: 4px; }
.key .line { stroke-width: 3; }
