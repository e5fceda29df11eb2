.note { width: min(38rem, 100vw - 1.5rem); max-width: none; }
header { display: flex; align-items: center; justify-content: space-between; }
h3 { font-size: 1.5rem; }
