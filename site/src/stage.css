/* Heights follow the window, and never the words. If the choices moved or scrolled between a
   question and its recheck, one spot on the screen could fall on both sides.

   The choices get what's left of the window after the heading and --other-rows, which adds up the
   rest of a question's screen, in rems. When one of these rows changes, so must its sum.

                                              Usual   Upright phone   Phone on its side
   .bar, with its padding (frame.css)          4.9         5.1               4.6
   .progress, with its margin (progress.css)   2.1         2.1               2.1
   The margins of .choices                     2.25        2.25              1.2
   .moves                                      4           7.75              3
   The bottom padding of .frame (style.css)    1.5         1.5               0.35
   To spare                                    0           0.05              0
   --other-rows                               14.75       18.75             11.25

   Between 36 and 44 rems wide, the bar is 0.2 taller than its sum allows for. */
.heading, .choices {
  --heading-height: clamp(7.5rem, 23svh, 12rem);
  --other-rows: 14.75rem;
}

.heading {
  position: relative;
  display: flex;
  align-items: center;
  justify-content: center;
  gap: clamp(0.8rem, 3vw, 2rem);
  height: var(--heading-height);
  padding-inline: clamp(0.8rem, 3vw, 2rem);
  border-radius: 1.4rem;
  background: var(--tint);
  --symbol: min(var(--heading-height) * 0.82, 22vw);
}
.heading.short { height: auto; padding-block: 0.7rem; --symbol: 4.5rem; }
.heading.tall { flex-direction: column; height: auto; padding-block: 2.5rem; text-align: center; --symbol: 10rem; }

.say-again { position: absolute; inset: auto auto -0.5rem -0.3rem; width: 3.2rem; padding: 0; border-radius: 50%; }
.short .say-again { position: static; flex: none; }
.tall .say-again { inset: 0.3rem auto auto 0.3rem; }

.choices {
  display: grid;
  gap: clamp(0.75rem, 2vw, 1.25rem);
  height: clamp(7rem, 100svh - var(--heading-height) - var(--other-rows), 23rem);
  margin-block: 1rem 1.25rem;
}
.across { grid-auto-flow: column; grid-auto-columns: minmax(0, 1fr); }
.down { grid-auto-rows: minmax(0, 1fr); }

.choice {
  container-type: size;
  display: flex;
  align-items: center;
  justify-content: center;
  min-width: 0;
  min-height: 0;
  padding: 0.3rem;
  border: var(--edge);
  border-radius: 1.4rem;
  box-shadow: var(--lift);
  font-size: clamp(1.3rem, min(3.6vw, 5vh), 2.2rem);
  line-height: 1.15;
}
.across .choice { flex-direction: column; --symbol: min(58cqh, 85cqw); }
.down .choice { gap: clamp(0.75rem, 4vw, 2.5rem); --symbol: min(90cqh, 30cqw); }
.down .choice > span:last-child { width: 8em; text-align: start; }

.choice[aria-pressed="true"], .not-sure[aria-pressed="true"] {
  border-color: var(--me);
  background: var(--me-tint);
  box-shadow: 0 0 0 5px var(--me);
}

.moves { display: flex; flex-wrap: wrap; gap: 0.75rem; }
.moves > button { min-height: 4rem; font-size: 1.35rem; white-space: nowrap; }
.moves .go { margin-inline-start: auto; min-width: min(13rem, 25vw); }
.not-sure { --symbol: 2.4rem; }

/* A phone that's upright has Next on a row of its own. */
@media (max-width: 36rem) {
  .heading, .choices { --other-rows: 18.75rem; }
  .heading h1 { font-size: clamp(1.3rem, 6.4vw, 1.55rem); }
  .moves > button { flex: 1 1 40%; min-height: 3.5rem; padding-inline: 0.4rem; font-size: 1.25rem; }
  .moves .go { flex-basis: 100%; }
}

/* A phone in large type, where three choices still have to fit side by side. */
@media (max-width: 19.99rem) {
  .heading.short { gap: 0.3rem; padding-inline: 0.4rem; --symbol: 2.8rem; }
  .across .choice { gap: 0.2rem; }
  .choice { padding-inline: 0.1rem; font-size: 1.1rem; }
}

/* A phone on its side. */
@media (max-height: 32rem) and (min-width: 36.01rem) {
  .heading, .choices { --heading-height: 3.75rem; --other-rows: 11.25rem; }
  .heading h1 { font-size: 1.5rem; }
  .choices { gap: 0.6rem; margin-block: 0.5rem 0.7rem; }
  .moves > button { min-height: 3rem; padding-block: 0; }
}
