.progress { display: flex; align-items: center; gap: 1rem; height: 1.6rem; margin-bottom: 0.5rem; }
.progress p { flex: 0 0 11.5rem; color: var(--soft-ink); font-size: 1.05rem; white-space: nowrap; }
.progress b { color: var(--warning-red); }
.progress progress { flex: 1; min-width: 0; }
