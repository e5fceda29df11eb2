@import "stet/look";

@palette { color: #2f6b4a; gray: warm }

:root {
  --font-heading: "Iowan Old Style", "Palatino Linotype", Georgia, "Liberation Serif", serif;
  --radius: 8px;
  --paper: light-dark(#f7f3e8, #161512);
  --grid: light-dark(#4a3c1418, #ffffff17);
  --gutter: 2.2rem;

  /* Red always means the suspect run, blue the claims outside it, and straw the hours worked. */
  --bad: light-dark(#c0361c, #ff8f70);
  --bad-wash: light-dark(#c0361c14, #ff8f701c);
  --ordinary: light-dark(#3d6485, #8fb6d6);
  --straw: light-dark(#d0a02f, #c9a244);
}

body { min-height: 100dvh; background: var(--paper); }
h1, h2, h3, p { margin: 0; }
h2, h3 { font-family: var(--font-heading); }

.dashboard { display: grid; grid-template-columns: 17.5rem minmax(0, 1fr); min-height: 100dvh; }

/* Opened records can have names of any length. */
.dashboard :is(h2, h3, p, .name) { overflow-wrap: anywhere; }

.dashboard > aside {
  position: sticky;
  top: 0;
  display: flex;
  flex-direction: column;
  gap: 1.25rem;
  height: 100dvh;
  padding: 1.5rem 1rem 1rem;
  overflow-y: auto;
  background: #17281f;
  color: var(--foreground);
}
aside h1 { display: flex; align-items: center; gap: 0.4rem; font-size: 1.3rem; }
aside h1 svg { flex: none; color: var(--straw); }
aside header p { margin-top: 0.4rem; color: var(--muted-foreground); font-size: 0.85rem; }
aside h2 {
  margin-bottom: 0.25rem;
  color: var(--muted-foreground);
  font: 600 0.72rem var(--font-sans);
  letter-spacing: 0.06em;
  text-transform: uppercase;
}

.dashboard > main {
  display: grid;
  grid-template-columns: minmax(0, 1fr);
  align-content: start;
  gap: 1.5rem;
  width: 100%;
  max-width: 96rem;
  margin-inline: auto;
  padding: 1.5rem 2rem 3rem;
}

.panel {
  --background: var(--card);
  padding: 1rem 1.25rem;
  border: 1px solid var(--border);
  border-radius: 12px;
  background: var(--card);
}
.panel > header {
  display: flex;
  flex-wrap: wrap;
  align-items: start;
  justify-content: space-between;
  gap: 0.5rem 1rem;
  margin-bottom: 0.75rem;
}
.panel h3 { font-size: 1.25rem; }
.panel hgroup { flex: 1 1 12rem; margin: 0; }
.panel hgroup p { margin-top: 0.15rem; color: var(--muted-foreground); font-size: 0.82rem; }

figure { margin: 0; }
figcaption { margin: 0 0 0.4rem; color: var(--foreground); font-size: 0.9rem; font-weight: 600; }
figcaption span { margin-left: 0.3rem; color: var(--muted-foreground); font-size: 0.78rem; font-weight: 400; }

/* A bar's tooltip lies over its neighbors, and mustn't take their clicks. */
[role="tooltip"] { max-width: min(22rem, 90vw); text-wrap: balance; pointer-events: none; }

.legend { display: flex; flex-wrap: wrap; gap: 0.1rem 1rem; }
.swatch::before {
  content: "";
  display: inline-block;
  width: 0.7em;
  height: 0.7em;
  margin-right: 0.4em;
  background: var(--ordinary);
}
.swatch.dot::before { border-radius: 50%; }
.swatch.in-run::before { background: var(--bad); }
.swatch.hours::before { background: var(--straw); }

@media (width < 64rem) {
  .dashboard { grid-template-columns: minmax(0, 1fr); }
  .dashboard > aside { position: static; height: auto; padding-top: 1rem; }
  .dashboard > main { padding: 1.25rem 0.75rem 2rem; }
  .panel { padding: 0.85rem; }
}
