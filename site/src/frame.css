.bar { position: relative; display: flex; align-items: center; gap: 0.5rem; padding-block: 0.45rem 1.25rem; }
.bar > * { flex: none; }
.home { margin-inline-end: auto; }

.who { flex: 0 1 auto; min-width: 0; border-color: var(--me); background: var(--me-tint); --symbol: 2rem; }
.who.helper { border-color: var(--helper); background: var(--helper); color: white; }
.who span { overflow: hidden; text-overflow: ellipsis; white-space: nowrap; }

.tool[aria-pressed="true"] { border-color: var(--me); background: var(--me); color: white; }

/* This sits in the bar's padding, so it's in sight, covers nothing and moves nothing. */
.no-voice { position: absolute; inset: auto 0 0; color: var(--warning-red); font-size: min(1rem, 4.6vw); font-weight: 700; line-height: 1.2rem; text-align: end; white-space: nowrap; }

.trouble { position: sticky; bottom: 0.5rem; margin-top: 1rem; padding: 0.6rem 1rem; border: 2px solid var(--warning-red); border-radius: 0.9rem; background: var(--warning-red-tint); font-size: 1.05rem; }

/* A question fills the window, so there the warning would lie over Next. */
main:has(:global(.moves)) ~ .trouble { position: static; }

/* On a phone the words go under the icons, so that the bar stays on one row. */
@media (max-width: 44rem) {
  .bar { gap: 0.35rem; }
  .tool, .who { flex-direction: column; gap: 0; min-width: 3.6rem; height: 3.4rem; padding: 0.2rem 0.45rem; font-size: 1.1rem; --symbol: 1.5rem; }
  .bar span { max-width: 100%; font-size: 0.85rem; line-height: 1.2; }
}

/* In large type, a phone is under 20 rems wide. A helper's name then needs a row of its own. */
@media (max-width: 19.99rem) {
  .bar { flex-wrap: wrap; gap: 0.2rem; }
  .tool, .who { min-width: 2.5rem; padding-inline: 0.15rem; }
  .who.helper { order: 1; flex: 1 1 100%; flex-direction: row; gap: 0.4rem; height: auto; min-height: 2.5rem; }
}

@media (max-height: 32rem) { .bar { padding-top: 0.15rem; } }

@media print { .bar, .trouble { display: none; } }
