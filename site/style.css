@import "stet/look";

@palette { color: #0b6b66; gray: warm }

/* The page is always dark on light, as printed materials for aphasia are. */
:root {
  --font-sans: "Atkinson Hyperlegible", "Segoe UI", Roboto, "Helvetica Neue", "Liberation Sans", sans-serif;
  --font-heading: var(--font-sans);
  --radius: 0.8rem;
  --paper: #fbf6ec;
  --ink: #22303a;
  --soft-ink: #4d5a63;
  --me: #0b6b66;
  --me-tint: #dcf2ee;
  --helper: #6a3fa8;
  --helper-tint: #efe7fb;
  --open: #80510a;
  --open-tint: #fff0cc;
  --warning-red: #a32a18;
  --warning-red-tint: #fde8e4;
  --edge: 3px solid var(--ink);
  --lift: 0 5px 0 rgb(34 48 58 / 0.16);
  --tint: #efe9dc;
}

html, body, .frame { background: var(--paper); color: var(--ink); }
body { font-size: 1.2rem; }
h1 { font-size: clamp(1.7rem, 4.6vw, 2.5rem); font-weight: 400; line-height: 1.2; letter-spacing: 0; }
h1, h2, h3, p { margin: 0; }
:focus-visible { outline: 4px solid #1d5fd1; outline-offset: 3px; }

/* A screen's heading takes the focus only so that screen readers say it. */
h1:focus-visible { outline: none; }

.tint-shopping { --tint: #ffe2c7; }
.tint-calls { --tint: #d6e9fb; }
.tint-outings { --tint: #ddf0cd; }

.tone-firm { --tone: var(--me); --tint: var(--me-tint); }
.tone-open { --tone: var(--open); --tint: var(--open-tint); }
.tone-once { --tone: var(--soft-ink); --tint: #ebeae4; }
.tone-helper { --tone: var(--helper); --tint: var(--helper-tint); }

.frame { max-width: 68rem; margin-inline: auto; padding: 0 clamp(0.75rem, 3vw, 2rem) 1.5rem; }

button, .button {
  height: auto;
  min-height: 3.2rem;
  padding: 0.4rem 1.1rem;
  gap: 0.5rem;
  border: 2px solid var(--ink);
  border-radius: 0.9rem;
  background: white;
  color: var(--ink);
  font-size: 1.15rem;
  font-weight: 700;
  white-space: normal;
}
.go { border-color: var(--me); background: var(--me); color: white; }
.go:disabled { border-color: #c9c3b5; background: #ece6d8; color: #6b6659; opacity: 1; }
.quiet { border-color: #8b9298; background: transparent; font-weight: 400; }
button svg:not(.symbol), .button svg:not(.symbol) { width: 1.3em; height: 1.3em; flex: none; }

.name-field { display: flex; flex: 0 1 28rem; align-items: center; gap: 0.75rem; font-size: 1.15rem; white-space: nowrap; }
.name-field input { flex: 1; min-width: 0; height: 3.2rem; border: 2px solid var(--ink); background: white; font-size: 1.25rem; }

.aside { margin-top: 1rem; text-align: center; }

.lines { display: grid; gap: 0.6rem; margin: 1rem 0; padding: 0; list-style: none; }

.onward { display: flex; flex-wrap: wrap; justify-content: center; gap: 0.75rem; margin-top: 1.25rem; }
.onward > * { min-width: min(100%, 16rem); min-height: 4rem; font-size: 1.35rem; --symbol: 2.4rem; }

/* Symbols. A box sets --symbol to size the ones inside it. */
.symbol {
  width: var(--symbol, 4rem);
  height: var(--symbol, 4rem);
  flex: none;
  overflow: visible;
  fill: none;
  stroke: var(--ink);
  stroke-width: 3.5;
  stroke-linecap: round;
  stroke-linejoin: round;
}
.symbol .fine { stroke-width: 2.4; }
.symbol .limb { stroke-width: 6.5; }
.paint-me { fill: #2bb3a6; }
.paint-helper { fill: #a880e6; }
.paint-red { fill: #ee6c58; }
.paint-yellow { fill: #fbcb4b; }
.paint-green { fill: #79c267; }
.paint-sky { fill: #aedcf7; }
.paint-wood { fill: #d39c63; }
.paint-skin { fill: #f3d3b0; }
.paint-white { fill: white; }

@media (max-width: 36rem) {
  .onward > * { width: 100%; }
}

/* A phone in large type has to be scrolled. A new screen's heading then brings Rest back into sight. */
@media (max-width: 19.99rem) {
  h1 { scroll-margin-top: 100rem; }
}

@media (max-height: 32rem) {
  .frame { padding-bottom: 0.35rem; }
}

@media print {
  :root { --paper: white; font-size: 12px; }
  .frame { max-width: none; padding: 0; }
}

@media (prefers-reduced-motion: reduce) {
  * { animation: none !important; transition: none !important; }
}
