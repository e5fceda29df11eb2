.parts { display: grid; gap: 0.15rem; }

.part {
  display: grid;
  grid-template-columns: 1fr auto;
  align-items: center;
  gap: 0.25rem 0.5rem;
  padding: 0.45rem 0.65rem;
  border-radius: var(--radius);
  text-align: start;
}
.part:hover { background: #ffffff10; }
.part[aria-pressed="true"] { background: #ffffff1c; box-shadow: inset 0 0 0 1px var(--straw); }
.name { font-weight: 600; }
.flag { color: var(--bad); font-size: 0.72rem; font-weight: 700; text-transform: uppercase; white-space: nowrap; }

@media (max-width: 56rem) {
  .parts { grid-template-columns: repeat(auto-fill, minmax(10rem, 1fr)); }
  h2 { grid-column: 1 / -1; }
  .name { font-size: 0.85rem; }
  .flag { font-size: 0.6rem; }
}
