.puzzle {
  display: grid;
  gap: 1.1rem;
}

.riddle {
  display: grid;
  place-items: center;
  min-height: 2.5em;
  margin: -0.9rem 0 -0.2rem;
  font: italic 400 1.65rem / 1.25 var(--font-heading);
  text-align: center;
  text-wrap: balance;
}

.advice {
  min-height: 2.9em;
  margin: 0;
  color: var(--soft);
  line-height: 1.45;
  text-align: center;
  text-wrap: balance;
}

.controls {
  display: flex;
  flex-wrap: wrap;
  justify-content: center;
  gap: 0.5rem 0.25rem;
}

.dream {
  flex-basis: 100%;
  height: 3rem;
  border: 1px solid var(--accent-glow);
  border-radius: 1.5rem;
  color: var(--accent-glow);
  background: transparent;
  font-size: 1.05rem;
  font-weight: 600;
  transition: background 0.3s, color 0.3s, opacity 0.3s;
}

.dream.ready:enabled {
  color: var(--ink);
  background: var(--accent-glow);
  box-shadow: 0 0 26px color-mix(in srgb, var(--accent-glow) 35%, transparent);
}

.dream:disabled {
  opacity: 0.3;
}
