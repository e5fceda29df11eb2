.probe { position: absolute; inset: 0; cursor: crosshair; }
.probe > * { position: absolute; pointer-events: none; }

/* The keys' place is kept while the focus is elsewhere, but isn't shown. */
.probe:not(:focus, :hover) > *, .probe:not(:focus-visible) .hint { display: none; }

.marker { bottom: 0; width: 2px; translate: -50% 0; background: var(--foreground); }
.marker::before {
  content: "";
  position: absolute;
  top: -7px;
  left: -6px;
  width: 14px;
  height: 14px;
  border: 2px solid var(--foreground);
  border-radius: 50%;
}

.readout, .hint {
  top: 0;
  translate: 0.75rem 0;
  padding: 0.35rem 0.6rem;
  border-radius: 6px;
  background: var(--foreground);
  color: var(--card);
  font-size: 0.78rem;
}
.hint { margin-right: 1.5rem; }
.readout { white-space: nowrap; }
.readout.is-flipped { translate: calc(-100% - 0.75rem) 0; }
.readout b { display: block; }
