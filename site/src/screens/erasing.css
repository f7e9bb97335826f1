h2 { font-size: 1.6rem; text-align: center; }

.either { display: grid; grid-template-columns: 1fr 1fr; gap: 0.75rem; margin-top: 1.25rem; }
.either button { height: 6rem; font-size: 1.3rem; }
.erase { border-color: var(--warning-red); background: var(--warning-red-tint); color: var(--warning-red); }

/* A phone in large type. The two stay side by side, so that they can swap. */
@media (max-width: 19.99rem) {
  .either { gap: 0.4rem; }
  .either button { padding-inline: 0.2rem; font-size: 1.1rem; }
}
