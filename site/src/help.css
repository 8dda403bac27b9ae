h2 {
  outline: none;
}

ol {
  display: grid;
  gap: 1rem;
  margin: 1rem 0;
  padding: 0;
  list-style: none;
}

li p {
  margin: 0.4rem 0 0;
}

p {
  color: var(--soft);
  line-height: 1.45;
}

b {
  color: #fff;
}

.example {
  display: flex;
  gap: 0.2rem;
}

.example span {
  display: grid;
  place-items: center;
  width: 1.9rem;
  height: 1.9rem;
  border-radius: 0.35rem;
  color: var(--ink);
  background: var(--tile);
  font: 700 1.1rem / 1 var(--font-heading);
  text-transform: uppercase;
}

.example .missing {
  border: 2px solid var(--gold);
  color: var(--gold);
  background: none;
}

.example .odd {
  background: #8fe8ee;
  font-style: italic;
}

.example .carried {
  background: var(--gold);
  translate: 0 -0.3rem;
}

.keys {
  line-height: 1.9;
}

kbd {
  border-color: rgb(255 255 255 / 0.35);
  color: #fff;
}

@media (hover: none) {
  .keys {
    display: none;
  }
}
