.puzzle {
  display: grid;
  gap: 1.1rem;
}

.riddle {
  display: grid;
  place-items: center;
  min-height: 2.5em;
  margin: -0.9rem 0 -0.2rem;
  font: italic 400 1.65rem / 1.25 var(--font-heading);
  text-align: center;
  text-wrap: balance;
}

.advice {
  min-height: 2.9em;
  margin: 0;
  color: var(--soft);
  line-height: 1.45;
  text-align: center;
  text-wrap: balance;
}

.advice.urgent {
  color: var(--gold);
  font-weight: 600;
}

/* Undo shares the leading button's row, since a phone has no room for it in the next. */
.leading {
  flex: 1 0 calc(100% - 6rem);
  padding-inline: 0.35rem;
}

.undo {
  height: 3rem;
  border-radius: 1.5rem;
  /* It's tapped many times running, which mustn't zoom the page. */
  touch-action: manipulation;
}

/* The other three have to fit in one row. */
@media (max-width: 25rem) {
  .ghost {
    padding-inline: 0.4rem;
  }
}

@media (max-width: 40rem), (max-height: 42rem) {
  .puzzle {
    gap: 0.5rem;
  }

  .riddle {
    margin: -0.4rem 0 0;
    font-size: 1.3rem;
  }
}

@media (max-width: 40rem) and (max-height: 42rem), (max-height: 32rem) {
  .riddle {
    font-size: 1.15rem;
  }

  .advice {
    font-size: 0.85rem;
  }
}

/* A phone on its side. This query must match style.css's. */
@media (orientation: landscape) and (min-width: 40rem) and (max-height: 32rem) {
  .puzzle {
    gap: 0.3rem;
  }

  .riddle {
    margin-top: -0.2rem;
  }

  .controls .leading {
    flex-basis: auto;
  }

  /* Any spare width keeps a thumb away from Whisper, which costs a star. */
  .controls .undo {
    flex-grow: 1;
    height: 2.5rem;
  }

  /* All five buttons have to fit in one row. */
  .controls .ghost :global(svg) {
    display: none;
  }
}
