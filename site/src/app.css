.game {
  display: grid;
  min-height: 100dvh;
  color: #f6f2ff;
  background-color: var(--page);
  outline: none;
  transition: background-color 1.2s;
}

/* On a wide screen the picture is as large as fits, with the panel beside it. */
main {
  --panel-height: calc(100dvh - 9rem);
  display: grid;
  grid-template:
    "picture header" auto
    "picture panel" 1fr
    / minmax(0, calc((100dvh - 3rem) * 1.25)) clamp(20rem, 30vw, 27rem);
  gap: 0.75rem clamp(1.5rem, 3vw, 3.5rem);
  justify-content: center;
  align-self: center;
  padding: 1.5rem clamp(1rem, 2.5vw, 3rem);
}

.picture {
  grid-area: picture;
  align-self: center;
  border-radius: 7% / 8.75%;
  box-shadow: 0 20px 70px rgb(0 0 0 / 0.5);
}

.panel {
  grid-area: panel;
  align-self: center;
}

/* On an upright screen the picture has the height that the header and the panel leave. That's worked
   out beforehand, with a finger's larger buttons, so that the board stays still under quick taps. */
@media (orientation: portrait), (max-width: 40rem) {
  main {
    /* This is `height` in layout.stet, for a rack of one row. */
    --board-height: calc(0.344 * min(100vw - 1.5rem, 27rem));
    --other-height: 26rem;
    --picture-height: max(7rem, 100dvh - var(--board-height) - var(--other-height));
    --panel-height: calc(100dvh - min(var(--picture-height), 80vw) - 5.5rem);
    grid-template: "header" "picture" "panel" / minmax(0, 48rem);
    gap: 0.6rem;
    align-self: start;
    padding: 0.6rem 0.75rem;
  }

  main.awake {
    --picture-height: max(7rem, 100dvh - 33rem);
  }

  .picture {
    justify-self: center;
    width: min(100%, var(--picture-height) * 1.25);
  }

  .panel {
    justify-self: center;
    width: min(100%, 27rem);
  }
}

/* A narrow screen has a smaller riddle, and less space round it. */
@media (max-width: 40rem) {
  main {
    --other-height: 23.5rem;
  }
}

/* A phone on its side gives its whole height to the panel. */
@media (orientation: landscape) and (min-width: 40rem) and (max-height: 32rem) {
  main {
    --panel-height: calc(100dvh - 1rem);
    grid-template:
      "header panel" auto
      "picture panel" 1fr
      / minmax(0, calc((100dvh - 6rem) * 1.25)) clamp(23rem, 58vw, 28rem);
    gap: 0.3rem 0.75rem;
    align-self: center;
    padding: 0.4rem 0.75rem;
  }

  .picture,
  .panel {
    width: 100%;
  }
}
