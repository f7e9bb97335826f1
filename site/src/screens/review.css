.statement {
  position: relative;
  display: flex;
  align-items: center;
  justify-content: center;
  gap: 0.5rem 2rem;
  min-height: clamp(7.5rem, 25svh, 13rem);
  padding: 0.8rem clamp(0.8rem, 3vw, 2rem);
  border: 3px dashed var(--tone);
  border-radius: 1.4rem;
  background: var(--tint);
  --symbol: clamp(3.5rem, min(15vh, 12vw), 8rem);
}
.statement.tone-firm { border-style: solid; }
.statement h1 { font-size: clamp(1.5rem, 3.8vw, 2.4rem); overflow-wrap: anywhere; }

.count { color: var(--soft-ink); font-size: 1rem; }
.footing { margin-top: 0.3rem; color: var(--tone); font-size: clamp(1rem, 2.4vw, 1.25rem); }

@media (max-width: 36rem) {
  .statement { flex-direction: column; gap: 0; padding-block: 0.4rem; text-align: center; --symbol: 3.5rem; }

  /* The words take the whole width here, so it goes beside the pictures. */
  .statement :global(.say-again) { inset: 0.3rem auto auto 0.3rem; }
}
