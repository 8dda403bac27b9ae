.month {
  display: grid;
  grid-template-columns: repeat(7, minmax(0, 1fr));
  gap: 0.2rem;
  margin-top: 1rem;
}

.month button {
  display: grid;
  justify-items: center;
  gap: 0.1rem;
  padding: 0.5rem 0 0.2rem;
  border-radius: 0.6rem;
  font-size: 0.85rem;
}

.month button:hover {
  background: rgb(255 255 255 / 0.08);
}

.month button[aria-current="true"] {
  background: rgb(255 255 255 / 0.12);
  box-shadow: inset 0 0 0 1px var(--accent-glow);
}

svg {
  width: 1.9rem;
  height: 1.9rem;
  opacity: 0.55;
}

.slept svg {
  opacity: 1;
  filter: drop-shadow(0 0 6px rgb(255 214 120 / 0.6));
}

.stars {
  height: 1em;
  color: var(--gold);
  font-size: 0.7rem;
  line-height: 1;
}
