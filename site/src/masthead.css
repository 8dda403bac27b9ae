header {
  display: grid;
  grid-area: header;
  justify-items: center;
  gap: 0.4rem;
}

h1 {
  margin: 0;
  font: 600 clamp(1.5rem, 2.3vw, 2rem) / 1.2 var(--font-heading);
}

h1 em {
  color: var(--accent-glow);
  font-weight: 400;
  transition: color 1.2s;
}

nav {
  display: flex;
  flex-wrap: wrap;
  justify-content: center;
}

nav button {
  padding-inline: 0.5rem;
}

.tonight {
  position: relative;
}

.tonight.waiting {
  color: var(--gold);
}

.tonight.waiting::after {
  content: "";
  position: absolute;
  top: 0.2rem;
  right: 0;
  width: 0.4rem;
  height: 0.4rem;
  border-radius: 50%;
  background: var(--gold);
}

svg {
  width: 1.1rem;
  height: 1.1rem;
}

@media (max-width: 76rem), (max-height: 32rem) {
  .wordy {
    display: none;
  }
}

@media (orientation: portrait), (max-width: 40rem), (max-height: 32rem) {
  header {
    display: flex;
    flex-wrap: wrap;
    align-items: center;
    justify-content: space-between;
    gap: 0;
  }

  /* The title breaks into lines before the buttons do. */
  h1 {
    flex: 1 1 min-content;
    font-size: clamp(0.75rem, 3.7vw, 1.6rem);
    line-height: 1;
  }

  nav button {
    padding-inline: 0.35rem;
  }
}

/* A phone on its side. This query must match style.css's. */
@media (orientation: landscape) and (min-width: 40rem) and (max-height: 32rem) {
  header {
    justify-content: center;
  }

  h1 {
    flex-basis: 100%;
    font-size: 1.15rem;
    line-height: 1.5;
    text-align: center;
  }
}
