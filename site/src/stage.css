/* The heading's height doesn't follow its words. If it did, the choices would move between a
   question and its recheck, and one spot could fall on both sides. */
.heading {
  position: relative;
  display: flex;
  align-items: center;
  justify-content: center;
  gap: clamp(0.8rem, 3vw, 2rem);
  height: clamp(8rem, 23vh, 12rem);
  padding-inline: clamp(0.8rem, 3vw, 2rem);
  border-radius: 1.4rem;
  background: var(--tint);
  --symbol: clamp(5rem, min(19vh, 22vw), 10rem);
}
.heading.short { height: auto; padding-block: 0.7rem; --symbol: 4.5rem; }
.heading.tall { flex-direction: column; height: auto; padding-block: 2.5rem; text-align: center; --symbol: 10rem; }
.heading h1 { outline: none; }

.say-again { position: absolute; inset: auto auto -0.5rem -0.3rem; width: 3.2rem; padding: 0; border-radius: 50%; }
.short .say-again { position: static; flex: none; }

.choices {
  display: grid;
  gap: clamp(0.75rem, 2vw, 1.25rem);
  height: clamp(14rem, 42vh, 23rem);
  margin-block: 1rem 1.25rem;
}
.across { grid-auto-flow: column; grid-auto-columns: minmax(0, 1fr); }
.down { grid-auto-rows: minmax(0, 1fr); }

.choice {
  display: flex;
  align-items: center;
  justify-content: center;
  min-width: 0;
  padding: 0.5rem;
  border: var(--edge);
  border-radius: 1.4rem;
  box-shadow: var(--lift);
  font-size: clamp(1.35rem, 3.6vw, 2.2rem);
  line-height: 1.15;
}
.across .choice { flex-direction: column; --symbol: clamp(4.5rem, min(24vh, 32vw), 13rem); }
.choice > :global(svg) { max-width: 100%; }
.down .choice { gap: clamp(1rem, 4vw, 2.5rem); --symbol: clamp(5rem, min(16vh, 28vw), 9rem); }
.down .choice > span { width: 8em; text-align: start; }

.choice[aria-pressed="true"], .not-sure[aria-pressed="true"] {
  border-color: var(--me);
  background: var(--me-tint);
  box-shadow: 0 0 0 5px var(--me);
}

.moves { display: flex; flex-wrap: wrap; gap: 0.75rem; }
.moves > button, .moves > :global(button) { min-height: 4rem; font-size: 1.35rem; }
.not-sure { --symbol: 2.6rem; }
.moves .go { margin-inline-start: auto; min-width: 13rem; }

@media (max-width: 36rem) {
  .heading h1 { font-size: 1.55rem; }
  .choices { height: clamp(13rem, 36vh, 20rem); }
  .moves > button { flex: 1 1 40%; min-height: 3.5rem; }
  .moves .go { flex-basis: 100%; }
}
