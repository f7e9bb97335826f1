.lead { text-align: center; margin-bottom: 1.25rem; }
.lead p { font-size: 1.3rem; color: var(--soft-ink); margin-top: 0.4rem; }
.lead .eyebrow { margin: 0 0 0.2rem; color: var(--me); font-size: 1.05rem; font-weight: 700; }

.topics { display: grid; grid-template-columns: repeat(3, minmax(0, 1fr)); gap: 1.25rem; }

.topic {
  display: block;
  overflow: hidden;
  border: var(--edge);
  border-radius: 1.4rem;
  background: white;
  color: inherit;
  text-decoration: none;
  box-shadow: var(--lift);
  transition: translate 0.15s;
}
.topic:hover { translate: 0 -3px; }

.cover { display: grid; justify-items: center; gap: 0.3rem; padding: 1.1rem; background: var(--tint); --symbol: 7rem; }
.cover h2 { font-size: 1.9rem; }

.topic ul { list-style: none; margin: 0; padding: 0.5rem 1rem; }
.topic li { display: flex; align-items: center; gap: 0.7rem; padding-block: 0.3rem; --symbol: 2.7rem; }

/* A mark goes under its need when there's no room beside it. */
.caption { display: flex; flex: 1; flex-wrap: wrap; align-items: center; gap: 0.15rem 0.7rem; }
.need { flex: 1 1 5rem; font-size: 1.05rem; line-height: 1.2; }

.mark { display: flex; align-items: center; gap: 0.2rem; padding: 0.2rem 0.55rem 0.2rem 0.3rem; border-radius: 0.7rem; font-size: 0.9rem; font-weight: 700; --symbol: 1.7rem; }
.mark.firm { background: var(--me-tint); color: var(--me); }
.mark.open { background: var(--open-tint); color: var(--open); }

@media (max-width: 52rem) {
  .topics { grid-template-columns: minmax(0, 1fr); }
  .cover { display: flex; align-items: center; gap: 1rem; padding: 0.7rem 1rem; --symbol: 4.5rem; }
}

/* A phone in large type. */
@media (max-width: 19.99rem) {
  .cover { flex-direction: column; gap: 0; padding: 0.5rem; --symbol: 3.5rem; }
  .topic ul { padding-inline: 0.6rem; }
}
