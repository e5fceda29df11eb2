.plot, .axis { position: relative; margin-left: var(--gutter); }
.drawing { position: absolute; inset: 0; width: 100%; height: 100%; }
.gridline { position: absolute; inset-inline: 0; border-top: 1px solid var(--grid); }
.gridline.is-zero { border-color: var(--input); }
.axis { height: 1.4rem; }

.gridline span, .axis span {
  position: absolute;
  color: var(--muted-foreground);
  font-size: 0.7rem;
  white-space: nowrap;
}
.gridline span { right: calc(100% + 0.4rem); translate: 0 -50%; }
.axis span { top: 0.25rem; translate: -50% 0; }
