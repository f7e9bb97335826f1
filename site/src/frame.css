.bar { display: flex; align-items: center; gap: 0.5rem; padding-block: 0.75rem; }
.bar > * { flex: none; }
.home { margin-inline-end: auto; }

.who { flex: 0 1 auto; min-width: 0; border-color: var(--me); background: var(--me-tint); --symbol: 2rem; }
.who.helper { border-color: var(--helper); background: var(--helper); color: white; }
.who span { overflow: hidden; text-overflow: ellipsis; white-space: nowrap; }

@media print { .bar { display: none; } }
