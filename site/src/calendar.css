/* The two halves are side by side if there's room. */
.halves {
  display: grid;
  grid-template-columns: repeat(auto-fit, minmax(min(100%, 18rem), 1fr));
  gap: 1.2rem 2rem;
}

h2 {
  margin: 0 0 0.3rem;
}

.pager {
  display: flex;
  align-items: center;
  justify-content: space-between;
}

h3 {
  margin: 0;
  font-size: 1.1rem;
}

.nights {
  display: grid;
  grid-template-columns: repeat(7, minmax(0, 1fr));
  gap: 0.2rem;
}

.numbered {
  margin-top: 1rem;
}

.weekday {
  color: var(--soft);
  font-size: 0.75rem;
  text-align: center;
}

.nights button {
  position: relative;
  display: grid;
  align-content: start;
  justify-items: center;
  gap: 0.1rem;
  width: 100%;
  min-height: 2.7rem;
  padding: 0.5rem 0 0.2rem;
  border-radius: 0.6rem;
  font-size: 0.85rem;
  line-height: 1.3;
}

.nights button:enabled:hover {
  background: rgb(255 255 255 / 0.08);
}

.nights button:disabled,
.pager [aria-disabled="true"] {
  opacity: 0.35;
}

.nights button[aria-current="true"] {
  background: rgb(255 255 255 / 0.12);
  box-shadow: inset 0 0 0 1px var(--accent-glow);
}

.today button {
  font-weight: 700;
  text-decoration: underline;
}

/* A night's marks sit in its top corners, and the legend shows the same ones. */
.begun::before {
  content: "";
  width: 0.5rem;
  height: 0.5rem;
  border-radius: 50%;
  background: #ff9ec4;
}

.on-time::after {
  content: "✓";
  order: -1;
  color: #8fe8b0;
  font-size: 0.75rem;
  font-weight: 700;
  line-height: 1;
}

button.begun::before {
  position: absolute;
  top: 0.2rem;
  left: 0.2rem;
}

button.on-time::after {
  position: absolute;
  top: 0.15rem;
  right: 0.15rem;
}

.legend {
  display: flex;
  gap: 1rem;
  margin: 0 auto 0 0;
  color: var(--soft);
  font-size: 0.85rem;
}

.legend span {
  display: flex;
  align-items: center;
  gap: 0.35rem;
}

svg {
  width: 1.9rem;
  height: 1.9rem;
  opacity: 0.55;
}

.slept svg {
  opacity: 1;
  filter: drop-shadow(0 0 6px rgb(255 214 120 / 0.6));
}

.stars {
  height: 1em;
  color: var(--gold);
  font-size: 0.7rem;
  line-height: 1;
}
