header {
  display: grid;
  grid-area: header;
  justify-items: center;
  gap: 0.4rem;
}

h1 {
  margin: 0;
  font: 600 clamp(1.5rem, 2.3vw, 2rem) / 1.2 var(--font-heading);
}

h1 em {
  color: var(--accent-glow);
  font-weight: 400;
  transition: color 1.2s;
}

nav {
  display: flex;
}

.tonight {
  position: relative;
}

.tonight.waiting {
  color: var(--gold);
}

.tonight.waiting::after {
  content: "";
  position: absolute;
  top: 0.3rem;
  right: 0.15rem;
  width: 0.45rem;
  height: 0.45rem;
  border-radius: 50%;
  background: var(--gold);
}

svg {
  width: 1.1rem;
  height: 1.1rem;
}

@media (orientation: portrait), (max-width: 40rem) {
  header {
    display: flex;
    flex-wrap: wrap;
    align-items: center;
    justify-content: space-between;
    gap: 0;
  }

  h1 {
    font-size: clamp(0.95rem, 4.3vw, 1.6rem);
  }

  .wordy {
    display: none;
  }

  nav button {
    padding-inline: 0.4rem;
  }
}
