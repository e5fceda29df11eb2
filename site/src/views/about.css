.about { display: grid; margin-top: auto; }
.about > button { justify-content: start; }
.unread { margin-bottom: 0.4rem; font-size: 0.85rem; }

.found { color: var(--straw); }
.method { display: grid; gap: 0.75rem; padding-left: 1.25rem; }

@media (width < 64rem) {
  .about { display: flex; flex-wrap: wrap; }
  .about h2, .unread { flex-basis: 100%; }
  .about > button { padding-inline: 0.4rem; font-size: 0.8rem; }
  .about :global(svg) { display: none; }
}
