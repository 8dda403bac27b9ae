.shelf {
  fill: color-mix(in srgb, var(--wood) 75%, white);
}

.hanging {
  transform-origin: 140px 0;
  animation: swing 6s ease-in-out infinite alternate;
}

.rooted {
  transform-origin: 70px 690px;
  animation: swing 4s ease-in-out infinite alternate;
}

.floating {
  animation: float 6s ease-in-out infinite;
}

.fish {
  transform: translateX(150px);
  animation: swim 21s linear infinite;
}

.blinking {
  transform-origin: 172px 212px;
  animation: blink 5s infinite;
}

.motes circle {
  fill: #ffe9a3;
  animation: glimmer 7s ease-in-out infinite;
}

.motes.home {
  display: none;
}

.motes.sea circle {
  fill: none;
  stroke: #d6fbff;
  stroke-width: 2;
  animation: rise 8s linear infinite;
}

.motes.snow circle {
  fill: #fff;
  animation: rise 9s linear infinite reverse;
}

@keyframes swing {
  from { transform: rotate(-2.5deg); }
  to { transform: rotate(2.5deg); }
}

@keyframes float {
  50% { transform: translateY(22px); }
}

@keyframes swim {
  from { transform: translateX(-80px); }
  to { transform: translateX(1040px); }
}

@keyframes blink {
  92%, 100% { transform: none; }
  96% { transform: scaleY(0.1); }
}

@keyframes glimmer {
  from, to { opacity: 0; }
  50% { opacity: 0.9; transform: translate(24px, -30px); }
}

@keyframes rise {
  from { transform: translate(-14px, 170px); opacity: 0; }
  20%, 80% { opacity: 0.8; }
  to { transform: translate(14px, -170px); opacity: 0; }
}
