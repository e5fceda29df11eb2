.column-chart { --below: 1.9rem; padding-top: 0.4rem; }
.claims-plot { height: 8rem; margin-bottom: var(--below); }
.slots { position: absolute; inset: 0 auto 0 0; display: flex; }
.column { position: relative; flex: 1; height: 100%; min-width: 0; min-height: 0; padding: 0; border-radius: 0; }
.column:hover, .bar-button:hover { background: var(--grid); }
.is-dimmed :is(.stacked, .worked) { opacity: 0.3; }

.stacked { display: flex; height: 100%; overflow: hidden; border-radius: 2px; transition: height 0.2s, width 0.2s; }
.upright { position: absolute; inset: auto 10% 0; flex-direction: column-reverse; border-radius: 2px 2px 0 0; }
.outside { background: var(--ordinary); }
.in-run { background: var(--bad); }
.is-thin { mask: repeating-linear-gradient(45deg, #000 0 2px, #0002 2px 5px); }

.below { position: absolute; top: calc(100% + 1px); inset-inline: 10%; height: var(--below); }
.worked { display: block; border-radius: 0 0 2px 2px; background: var(--straw); transition: height 0.2s; }
.hours-label {
  position: absolute;
  top: calc(100% + 0.55rem);
  right: calc(100% + 0.3rem);
  color: var(--muted-foreground);
  font-size: 0.68rem;
}

.bar-button {
  display: flex;
  flex-wrap: wrap;
  align-items: baseline;
  gap: 0.25rem 0.5rem;
  width: 100%;
  padding: 0.45rem 0.65rem 0.55rem;
  border-radius: var(--radius);
  text-align: start;
}
.bar-button[aria-pressed="true"] { background: var(--grid); box-shadow: inset 0 0 0 1px var(--straw); }
.name { font-weight: 600; }
.figure { margin-left: auto; font-size: 0.85rem; font-variant-numeric: tabular-nums; }
.track { flex: 1 0 100%; height: 0.45rem; }

@media (prefers-reduced-motion: reduce) {
  .stacked, .worked { transition: none; }
}
