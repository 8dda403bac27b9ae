.star {
  fill: #fff;
  animation: twinkle 3.4s ease-in-out infinite;
}

.swaying {
  animation: sway 9s ease-in-out infinite;
}

.rising {
  animation: sunrise 3s ease-out;
}

@keyframes twinkle {
  50% { opacity: 0.2; }
}

@keyframes sway {
  50% { transform: translate(-16px, 10px); }
}

@keyframes sunrise {
  from { transform: translateY(300px); }
}
