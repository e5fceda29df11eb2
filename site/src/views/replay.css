.now { display: flex; align-items: center; justify-content: space-between; gap: 0.5rem; }
strong { font: 600 1.15rem var(--font-heading); }
input { width: 100%; margin-top: 0.25rem; accent-color: var(--straw); }
