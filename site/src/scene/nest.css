.nest {
  display: block;
  width: 100%;
  user-select: none;
}

/* A room dims while its sleeper is somewhere else. */
.hush {
  fill: #07051c;
  opacity: 0;
  transition: opacity 0.9s;
}

.hush.dreaming {
  opacity: 0.2;
}

/* A bubble grows out of the sleeper's head, and goes back into it. */
.bubble {
  transform-origin: 180px 550px;
  animation: open 1s cubic-bezier(0.25, 1.12, 0.4, 1);
}

/* This lasts as long as closing_time in game.stet. */
.bubble.closing {
  opacity: 0;
  animation: close 0.8s cubic-bezier(0.6, -0.15, 0.7, 1);
}

.adrift {
  animation: drift 7s ease-in-out infinite;
}

.puff {
  fill: #f3eeff;
}

/* Short dashes with round caps make a row of puffs. */
.cloud {
  fill: none;
  stroke: #f3eeff;
  stroke-width: 50;
  stroke-linecap: round;
  stroke-dasharray: 5 5 0 5;
}

.cloud.far {
  stroke-width: 92;
  stroke-dasharray: 0 12 0 26 0 10 0 27;
  stroke: #cfc6f2;
}

@keyframes open {
  from { transform: scale(0.02) rotate(-24deg); opacity: 0; }
  20% { opacity: 1; }
}

@keyframes close {
  from, 75% { opacity: 1; }
  to { transform: scale(0.02) rotate(-24deg); }
}

@keyframes drift {
  50% { transform: translateY(7px); }
}
