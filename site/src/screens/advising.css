.aside { color: var(--helper); }

li {
  display: flex;
  flex-wrap: wrap;
  align-items: center;
  gap: 0.5rem 1rem;
  padding: 0.7rem 1rem;
  border: 2px dashed var(--helper);
  border-radius: 1.1rem;
  background: white;
}
h2 { flex: 1 1 9rem; font-size: 1.4rem; }

.opinions { display: flex; flex: 0 1 32rem; flex-wrap: wrap; gap: 0.5rem; }
.opinions button { flex: 1; padding-inline: 0.4rem; font-size: 1.05rem; line-height: 1.15; }
.opinions [aria-pressed="true"] { border-color: var(--helper); background: var(--helper); color: white; }
.opinions .blank[aria-pressed="true"] { background: var(--helper-tint); color: var(--helper); }
