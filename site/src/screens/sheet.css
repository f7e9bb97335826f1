.tools { display: flex; flex-wrap: wrap; align-items: center; gap: 0.6rem; margin-block: 0.25rem 1rem; }
.tools .name-field { flex: 1 1 18rem; }
.tools [role="status"] { flex-basis: 100%; color: var(--me); font-weight: 700; text-align: end; }

.tick { display: flex; align-items: center; gap: 0.5rem; min-height: 3.2rem; font-size: 1.1rem; }
.tick input { width: 1.6rem; height: 1.6rem; margin: 0; }

article { padding: clamp(0.9rem, 4vw, 2.5rem); border: 1px solid #d9d2c2; border-radius: 0.6rem; background: white; box-shadow: var(--lift); }
h1 { font-weight: 700; overflow-wrap: anywhere; }
h2 { margin-top: 1.8rem; font-size: 1.6rem; break-after: avoid; }
.preface, .blurb { color: var(--soft-ink); font-size: 1.1rem; break-after: avoid; }

.checked {
  display: flex;
  flex-wrap: wrap;
  align-items: center;
  justify-content: space-between;
  gap: 0.5rem;
  margin-top: 1rem;
  padding: 0.6rem 1rem;
  border-radius: 0.9rem;
  background: var(--me-tint);
  color: var(--me);
  font-weight: 700;
}
.checked a { max-width: 100%; }
.checked.draft { background: var(--open-tint); color: var(--open); }

.lines { margin-block: 0.6rem 0; }
.notes { margin: 0.4rem 0 0; padding-inline-start: 1.3rem; font-size: 1.1rem; }
.replies { flex-basis: 100%; margin: 0; padding: 0.5rem 0 0 1.5rem; border-top: 1px solid #ddd; font-size: 1rem; }
.replies small { color: var(--soft-ink); white-space: nowrap; }

@media print {
  .tools, .checked a { display: none; }
  article { padding: 0; border: 0; box-shadow: none; }
  h2 { margin-top: 1rem; }
}
