.verdict {
  display: flex;
  flex-wrap: wrap;
  align-items: start;
  justify-content: space-between;
  gap: 1.25rem 2.5rem;
}

.conclusion { flex: 1 1 22rem; display: grid; gap: 0.5rem; }
.eyebrow { color: var(--muted-foreground); font-size: 0.8rem; font-weight: 600; letter-spacing: 0.06em; text-transform: uppercase; }
h2 { font-size: clamp(1.6rem, 2.5vw, 2.3rem); line-height: 1.1; text-wrap: wrap; }
.is-named h2 { color: var(--bad); }
.reason { max-width: 42rem; min-height: 3em; font-size: 1.05rem; }
.not-counted { font-weight: 600; }
.dropped { max-width: 42rem; padding-left: 0.6rem; border-left: 3px solid var(--foreground); font-weight: 600; }

.checks { display: flex; flex-wrap: wrap; gap: 0.4rem; margin: 0; padding: 0; list-style: none; }
.checks li {
  display: flex;
  align-items: center;
  gap: 0.35rem;
  margin: 0;
  padding: 0.15rem 0.7rem 0.15rem 0.5rem;
  border: 1px dashed var(--input);
  border-radius: 1rem;
  color: var(--muted-foreground);
  font-size: 0.8rem;
}
.checks .is-met { border: 1px solid var(--border); background: var(--card); color: var(--foreground); }

.ledger { display: grid; grid-template-columns: repeat(3, 1fr); gap: 1.25rem; flex: 0 1 24rem; margin: 0; }
.ledger > div { position: relative; }
dt { font-size: 0.85rem; font-weight: 600; }
dd { margin: 0; color: var(--muted-foreground); font-size: 0.8rem; white-space: nowrap; }
.claims { color: var(--foreground); font: 600 2.8rem / 1.15 var(--font-heading); }
.is-long .claims { font-size: 1.8rem; line-height: 1.8; }
.rate { color: var(--foreground); }
.inside .claims { color: var(--bad); }
.is-empty .claims { color: var(--input); }
.outside .claims { color: var(--ordinary); }

.outside::before, .outside + .total::before {
  position: absolute;
  top: 1.8rem;
  left: -2.6rem;
  color: var(--muted-foreground);
  font-size: 1.5rem;
}
.outside::before { content: "+"; }
.outside + .total::before { content: "="; }

@media (max-width: 30rem) {
  .ledger { gap: 0.5rem; }
  dd { font-size: 0.72rem; white-space: normal; }
  .outside::before, .outside + .total::before { left: -1.8rem; }
}
