details { margin-top: 1.5rem; border: 0; color: var(--soft-ink); font-size: 1.05rem; }
summary { width: fit-content; margin-inline: auto; padding: 0.7rem 1rem; gap: 0.5rem; font-size: 1.1rem; }

ul { display: grid; grid-template-columns: repeat(auto-fit, minmax(min(100%, 22rem), 1fr)); gap: 0.75rem; margin: 0.5rem 0 0; padding: 0; list-style: none; }
li { margin: 0; padding: 0.9rem 1.1rem; border-radius: 1rem; background: white; }
b { display: block; color: var(--ink); }
p { margin-block: 0.9rem; }
