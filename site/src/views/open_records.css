.picker { display: grid; grid-template-columns: minmax(0, 1fr); gap: 0.75rem; margin-top: 0.5rem; overflow-wrap: anywhere; }
.picker > button { justify-self: end; min-width: 7rem; }

.sheet {
  display: grid;
  grid-template-columns: 6.5rem minmax(0, 1fr);
  align-items: center;
  gap: 0.75rem;
  padding: 0.6rem;
  border: 1px dashed var(--input);
  border-radius: var(--radius);
  text-align: start;
}
.chosen, .optional { display: block; }
code { padding: 0; background: none; color: var(--muted-foreground); font-size: 0.78rem; }

.problems b { color: var(--bad); }
.problems ol { margin: 0.5rem 0 0; padding-left: 1.75rem; font-size: 0.85rem; }
