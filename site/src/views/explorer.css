.in-view {
  display: flex;
  align-items: center;
  justify-content: space-between;
  gap: 1rem;
  padding: 0.4rem 0.4rem 0.4rem 0.8rem;
  border-radius: var(--radius);
  background: var(--paper);
}
.in-view button { flex: none; }
.swatch { white-space: nowrap; }

.charts { display: grid; grid-template-columns: minmax(0, 3fr) minmax(0, 2fr); gap: 1.25rem 2.5rem; margin-top: 1rem; }
.footnote { margin-top: 0.5rem; color: var(--muted-foreground); font-size: 0.78rem; }

/* The thumbs' inner edges point at the values, so a slider overhangs its chart by a thumb. */
.brush { margin: 0 calc(var(--half-bar) - 16px) 0 calc(var(--gutter) + var(--half-bar) - 16px); }
.by-hours { --half-bar: 3.8%; }

@media (max-width: 66rem) {
  .charts { grid-template-columns: minmax(0, 1fr); }
}

@media (max-width: 30rem) {
  figure :global(.axis span:nth-child(even)) { display: none; }
}
