.pair { display: flex; flex: none; gap: 0.2rem; }

.line {
  display: flex;
  flex-wrap: wrap;
  align-items: center;
  gap: 0.5rem 1rem;
  padding: 0.7rem 1rem;
  border: 2px solid var(--tone);
  border-radius: 1.1rem;
  background: white;
  break-inside: avoid;
  --symbol: clamp(2.6rem, 9vw, 4rem);
}

/* The edge tells firm from uncertain on a black and white printout too. */
.line:not(.tone-firm) { border-style: dashed; }

.words { flex: 1 1 11rem; min-width: 0; overflow-wrap: anywhere; }
.says { font-size: clamp(1.2rem, 3vw, 1.5rem); line-height: 1.25; }
.footing { margin-top: 0.15rem; color: var(--tone); font-size: 1rem; }
.remarks { color: var(--soft-ink); font-size: 1rem; }
