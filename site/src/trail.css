.trail {
  display: grid;
}

/* This stands where the waiting words will be. */
.welcome {
  grid-area: 1 / 1;
  align-self: center;
  color: var(--soft);
  font: 1.1rem / 1.4 var(--font-heading);
  text-align: center;
}

.welcome p {
  margin: 0 0 0.5rem;
  text-wrap: balance;
}

ol {
  display: grid;
  grid-area: 1 / 1;
  align-content: end;
  gap: 0.3rem;
  /* There's room for three words, so that the board stays still as dreams open and close. */
  min-height: 7.5rem;
  margin: 0 0 1rem;
  padding: 0;
  list-style: none;
}

li {
  display: flex;
  align-items: center;
  gap: 0.7rem;
  min-height: 2.3rem;
  margin: 0;
  padding: 0 0.6rem;
  border-radius: 0.6rem;
  background: color-mix(in srgb, var(--wall) 55%, #08071a);
  animation: lift 0.5s ease-out;
}

.letters {
  display: flex;
  flex: none;
  font: 700 1rem / 1.35 var(--font-heading);
}

.letters span {
  width: 1.1rem;
  text-align: center;
}

.wanted {
  border-radius: 0.25rem;
  color: var(--ink);
  background: var(--gold);
}

.clue {
  color: var(--soft);
  font-size: 0.8rem;
  line-height: 1.15;
}

.place {
  margin: 0;
  color: var(--accent-glow);
  font-size: 0.75rem;
  letter-spacing: 0.14em;
  text-align: center;
  text-transform: uppercase;
}

/* A small screen has room only for the word directly above. The rest are on their quilts. */
@media (orientation: portrait), (max-width: 40rem), (max-height: 42rem) {
  ol {
    min-height: 2.3rem;
    margin-bottom: 0.5rem;
  }

  .welcome {
    font-size: 0.9rem;
    line-height: 1.2;
  }

  li:not(:last-child) {
    display: none;
  }
}

@keyframes lift {
  from { transform: translateY(1.5rem); opacity: 0; }
}
