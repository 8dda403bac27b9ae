.game {
  display: grid;
  min-height: 100dvh;
  color: #f6f2ff;
  background-color: var(--page);
  outline: none;
  transition: background-color 1.2s;
}

/* On a wide screen the picture is as large as fits, with the panel beside it. The picture is 1.25
   times as wide as it's tall. */
main {
  /* The padding takes 3rem, and the header with its gap about 6. */
  --panel-height: calc(100dvh - 9rem);
  display: grid;
  grid-template:
    "picture header" auto
    "picture panel" 1fr
    / minmax(0, calc((100dvh - 3rem) * 1.25)) clamp(20rem, 30vw, 27rem);
  gap: 0.75rem clamp(1.5rem, 3vw, 3.5rem);
  justify-content: center;
  align-self: center;
  padding: 1.5rem clamp(1rem, 2.5vw, 3rem);
}

.picture {
  grid-area: picture;
  align-self: center;
  border-radius: 7% / 8.75%;
  box-shadow: 0 20px 70px rgb(0 0 0 / 0.5);
}

.panel {
  grid-area: panel;
  align-self: center;
}

/* On an upright screen the picture has the height that the header and the panel leave. That's worked
   out beforehand, with a finger's larger buttons, so that the board stays still under quick taps.
   These heights don't size their parts, but are measured from them and rounded up. So if a part
   grows, raise its height here, and screens.tests will tell if it's enough. */
@media (orientation: portrait), (max-width: 40rem) {
  main {
    /* The header's one row, this grid's two gaps and its padding, and a little to spare. */
    --frame-height: calc(2.75rem + 2 * 0.6rem + 2 * 0.6rem + 0.35rem);

    /* The leading button's row, a gap and one more row. Each further row needs 3.25rem. */
    --controls-height: calc(3rem + 0.5rem + 2.75rem);

    /* One waiting word, and the room's name. */
    --trail-height: 3.9rem;

    /* Two lines of each. The riddle's margins take a little back. */
    --riddle-height: 3.05rem;
    --advice-height: 2.9rem;

    /* This is `height` in layout.stet, for a rack of one row. */
    --board-height: calc(0.344 * min(100vw - 1.5rem, 27rem));

    /* What puzzle.css and morning.css put between the panel's five parts. */
    --part-gap: 1.1rem;

    --parts-height: calc(
      var(--trail-height) + var(--riddle-height) + var(--board-height) + var(--advice-height)
        + var(--controls-height) + 4 * var(--part-gap)
    );
    --picture-height: max(7rem, 100dvh - var(--frame-height) - var(--parts-height));

    /* A picture that fills the screen's width is only 80vw tall. */
    --panel-height: calc(100dvh - var(--frame-height) - min(var(--picture-height), 80vw));
    grid-template: "header" "picture" "panel" / minmax(0, 48rem);
    gap: 0.6rem;
    align-self: start;
    padding: 0.6rem 0.75rem;
  }

  main.awake {
    --greeting-height: 2.55rem;
    --awards-height: 4.1rem;
    --runs-height: 1.45rem;

    /* A longer journal scrolls. It also gets what the other parts save on a small screen. */
    --journal-height: 8.75rem;

    --parts-height: calc(
      var(--greeting-height) + var(--awards-height) + var(--runs-height) + var(--journal-height)
        + var(--controls-height) + 4 * var(--part-gap)
    );
  }

  .picture {
    justify-self: center;
    width: min(100%, var(--picture-height) * 1.25);
  }

  .panel {
    justify-self: center;
    width: min(100%, 27rem);
  }
}

/* A narrow screen has a smaller riddle, and less space round it. */
@media (max-width: 40rem) {
  main:not(.awake) {
    --riddle-height: 2.95rem;
    --part-gap: 0.5rem;
  }
}

/* A phone on its side gives its whole height to the panel. This query must match style.css's. */
@media (orientation: landscape) and (min-width: 40rem) and (max-height: 32rem) {
  main {
    /* This leaves room for the padding. The picture, below, leaves 5rem more for the header. */
    --panel-height: calc(100dvh - 1rem);
    grid-template:
      "header panel" auto
      "picture panel" 1fr
      / minmax(0, calc((100dvh - 6rem) * 1.25)) clamp(23rem, 58vw, 28rem);
    gap: 0.3rem 0.75rem;
    align-self: center;
    padding: 0.4rem 0.75rem;
  }

  .picture,
  .panel {
    width: 100%;
  }
}
