text {
  fill: var(--ink);
  font: 700 64px var(--font-heading);
  text-anchor: middle;
}

.sewn {
  fill: var(--tile);
  animation: sew 0.25s ease-out;
}

.sewn.borrowed {
  fill: var(--gold);
  animation: fall 0.9s cubic-bezier(0.5, 0, 0.4, 1.2);
}

.hole {
  fill: rgb(0 0 0 / 0.2);
  stroke: rgb(255 255 255 / 0.55);
  stroke-width: 3;
  stroke-dasharray: 9 8;
}

.hole.dreamed {
  stroke: var(--gold);
  stroke-width: 5;
  stroke-dasharray: none;
  animation: pulse 2s ease-in-out infinite;
}

.question {
  fill: var(--gold);
}

@keyframes sew {
  from { transform: scale(0.4); opacity: 0; }
}

/* A borrowed letter drops out of the dream as that closes. */
@keyframes fall {
  from { transform: translateY(-200px) scale(0.7); }
  40% { transform: translateY(-300px) scale(2.2) rotate(-10deg); }
}

@keyframes pulse {
  50% { fill: rgb(255 207 92 / 0.3); }
}
