.board {
  container-type: inline-size;
}

.surface {
  position: relative;
  animation: settle 0.5s ease-out;
}

/* --x, --y and --size are a Spot from layout.stet. Everything is drawn at a slot's size, and scaled. */
.well,
.gap,
.tile {
  position: absolute;
  top: -7.5cqw;
  left: -7.5cqw;
  width: 15cqw;
  height: 15cqw;
  min-height: 0;
  padding: 0;
  border-radius: 2.6cqw;
  translate: calc(var(--x) * 1cqw) calc(var(--y) * 1cqw);
  scale: calc(var(--size) / 15);
  font: 700 8.4cqw / 1 var(--font-heading);
}

.well {
  background: rgb(0 0 0 / 0.28);
  box-shadow: inset 0 2px 5px rgb(0 0 0 / 0.4);
}

.gap {
  display: grid;
  place-items: center;
  border: 2px dashed rgb(255 255 255 / 0.34);
  color: rgb(255 255 255 / 0.55);
  background: rgb(255 255 255 / 0.04);
  transition: border-color 0.15s, box-shadow 0.15s;
}

.gap:hover {
  border-color: rgb(255 255 255 / 0.7);
}

.gap[aria-pressed="true"] {
  border: 2px solid var(--accent-glow);
  background: color-mix(in srgb, var(--accent-glow) 14%, transparent);
  box-shadow: 0 0 18px color-mix(in srgb, var(--accent-glow) 45%, transparent);
}

.tile {
  --face: var(--tile);
  transition: translate 0.22s ease-out, scale 0.22s ease-out;
  user-select: none;
  touch-action: manipulation;
}

.tile span {
  display: grid;
  place-items: center;
  width: 100%;
  height: 100%;
  border-radius: inherit;
  color: var(--ink);
  background: linear-gradient(color-mix(in srgb, var(--face) 70%, white), var(--face));
  box-shadow: inset 0 -1cqw 0 rgb(0 0 0 / 0.18), 0 3px 8px rgb(0 0 0 / 0.4);
  transition: translate 0.15s, box-shadow 0.3s;
}

@media (hover: hover) {
  .tile:hover span {
    translate: 0 -3px;
  }
}

.tile.held {
  z-index: 1;
  cursor: grabbing;
  transition: scale 0.15s;
}

.tile.strange {
  --face: var(--accent-glow);
  font-style: italic;
}

.tile.borrowed {
  --face: var(--gold);
}

.tile.arriving {
  animation: arrive 0.7s ease-out;
}

.spelled .tile.laid span {
  box-shadow: inset 0 -1cqw 0 rgb(0 0 0 / 0.18), 0 0 0 2px var(--gold), 0 0 22px rgb(255 214 120 / 0.6);
  animation: bob 1.8s ease-in-out infinite;
  animation-delay: calc(var(--x) * 8ms);
}

.spelled .tile:not(.laid),
.spelled .well {
  opacity: 0.35;
}

.wrong .tile.laid span {
  animation: shake 0.4s 0.2s;
}

@keyframes settle {
  from { opacity: 0; filter: blur(6px); }
}

@keyframes arrive {
  from { transform: translateY(26cqw) scale(1.7) rotate(-14deg); opacity: 0; }
  40% { opacity: 1; }
}

@keyframes bob {
  50% { transform: translateY(-1.2cqw); }
}

@keyframes shake {
  25%, 75% { transform: translateX(-1cqw); }
  50% { transform: translateX(1cqw); }
}

/* A phone on its side. This query must match style.css's. */
@media (orientation: landscape) and (min-width: 40rem) and (max-height: 32rem) {
  .board {
    justify-self: center;
    width: min(100%, 92dvh);
  }
}
