@import "stet/look";

@palette { color: #8f86f0 }

:root {
  --font-heading: "Iowan Old Style", "Palatino Linotype", Palatino, Georgia, serif;
  --radius: 12px;
  --ink: #221a3d;
  --tile: #f1e7d3;
  --gold: #ffcf5c;
  --soft: rgb(255 255 255 / 0.74);
  background: #100e26;
}

dialog {
  width: min(32rem, 100vw - 1.5rem);
  color: #f6f2ff;
  background: #1d1945;
}

dialog.calendar {
  width: min(50rem, 100vw - 1.5rem);
}

dialog h2 {
  font: italic 400 1.7rem / 1.2 var(--font-heading);
}

/* The buttons under a panel, of which the leading one has a row above the rest. If they need
   another row, add it to --controls-height in app.css. */
.controls {
  display: flex;
  flex-wrap: wrap;
  justify-content: center;
  gap: 0.5rem 0.25rem;
}

.leading {
  flex-basis: 100%;
  height: 3rem;
  border: 1px solid var(--accent-glow);
  border-radius: 1.5rem;
  color: var(--accent-glow);
  background: transparent;
  font-size: 1.05rem;
  font-weight: 600;
  transition: background 0.3s, color 0.3s, opacity 0.3s;
}

.leading.ready:enabled {
  color: var(--ink);
  background: var(--accent-glow);
  box-shadow: 0 0 26px color-mix(in srgb, var(--accent-glow) 35%, transparent);
}

.leading:disabled {
  opacity: 0.3;
}

/* On a phone a notice goes over the picture, where it hides nothing that's needed to play. */
@media (max-width: 40rem) {
  .toasts {
    --toasts-inset: 3.5rem 1rem auto auto;
  }
}

/* A phone on its side. CSS can't give a query a name, so app.css, board.css, masthead.css and
   puzzle.css repeat this one, and test/sideways.sh checks that they all agree. Their other queries
   for a short screen use the same 32rem. */
@media (orientation: landscape) and (min-width: 40rem) and (max-height: 32rem) {
  /* There's room for only one row of buttons. */
  .controls {
    gap: 0.1rem;
  }

  .controls button {
    gap: 0.25rem;
    height: 2.5rem;
    padding-inline: 0.35rem;
    font-size: 0.85rem;
  }

  .controls .leading {
    flex: 1 0 auto;
  }

  .toasts {
    --toasts-inset: auto auto 1rem 0.75rem;
    max-width: 34vw;
  }
}

/* A theme colors a room in the picture, and the page takes the current room's. */
.theme-home {
  --page: #141230;
  --gloom: 1;
  --wall: #383178;
  --floor: #251d4d;
  --sky: #141a55;
  --wood: #6b4a6e;
  --curtain: #8a4f9e;
  --quilt: #4a58b8;
  --accent-glow: #c5bcff;
}

.theme-morning {
  --page: #2c4784;
  --gloom: 0.12;
  --wall: #f7cfa0;
  --floor: #b9785a;
  --sky: #8fd0f5;
  --wood: #a5623f;
  --curtain: #ee8272;
  --quilt: #5f8fdc;
  --accent-glow: #ffd49a;
}

.theme-sea {
  --page: #0a2539;
  --gloom: 1;
  --wall: #127a94;
  --floor: #0c4a63;
  --sky: #1596bd;
  --wood: #2a5a72;
  --curtain: #35b3a6;
  --quilt: #e0705f;
  --accent-glow: #8fe8ee;
}

.theme-snow {
  --page: #1b2745;
  --gloom: 1;
  --wall: #5a83c2;
  --floor: #9db9e2;
  --sky: #101c4d;
  --wood: #56608f;
  --curtain: #a9cdf2;
  --quilt: #c2465c;
  --accent-glow: #bfe2ff;
}

.theme-forest {
  --page: #102426;
  --gloom: 1;
  --wall: #2a7050;
  --floor: #24402a;
  --sky: #5fae7a;
  --wood: #5f4330;
  --curtain: #7fae4a;
  --quilt: #c9822f;
  --accent-glow: #bfe88f;
}

.theme-desert {
  --page: #391c22;
  --gloom: 0.7;
  --wall: #cf6f45;
  --floor: #a8552f;
  --sky: #f58a55;
  --wood: #7a3b2c;
  --curtain: #9c3550;
  --quilt: #24858c;
  --accent-glow: #ffc48a;
}

.theme-clouds {
  --page: #3f2448;
  --gloom: 0.3;
  --wall: #ee9cbc;
  --floor: #c77fb4;
  --sky: #8fd0f5;
  --wood: #a5679e;
  --curtain: #fff0c2;
  --quilt: #7a6fdc;
  --accent-glow: #ffc2dc;
}

.theme-space {
  --page: #160b2e;
  --gloom: 1;
  --wall: #3d1a70;
  --floor: #1c0c3d;
  --sky: #0a0520;
  --wood: #4f3a8f;
  --curtain: #c2459e;
  --quilt: #1f8fb0;
  --accent-glow: #f0a8ff;
}

@media (prefers-reduced-motion: reduce) {
  *,
  ::before,
  ::after {
    animation: none !important;
    transition: none !important;
  }
}
