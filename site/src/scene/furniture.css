.wall { fill: var(--wall); }
.floor { fill: var(--floor); }
.sky { fill: var(--sky); }
.wood { fill: var(--wood); }
.trim { fill: color-mix(in srgb, var(--wood) 75%, white); }
.curtain { fill: var(--curtain); }
.quilt { fill: var(--quilt); }
.cap { fill: var(--accent-glow); }

.wall,
.floor,
.sky,
.wood,
.trim,
.curtain,
.quilt {
  transition: fill 2s;
}

.gloom {
  opacity: var(--gloom);
  transition: opacity 2s;
}

.frame {
  fill: none;
  stroke: color-mix(in srgb, var(--wood) 75%, white);
  transition: stroke 2s;
}

.sleeper {
  transform-origin: 200px 660px;
  transition: transform 0.9s 0.6s cubic-bezier(0.3, 1.5, 0.5, 1);
}

.sleeper.awake {
  transform: translate(10px, -34px) rotate(16deg);
}

.features {
  fill: none;
  stroke: #53303a;
  stroke-width: 4;
  stroke-linecap: round;
}

.snore {
  fill: #53303a;
  transform-origin: 169px 608px;
  animation: snore 4.5s ease-in-out infinite;
}

.cat {
  fill: #f0a35e;
}

.tail {
  fill: none;
  stroke: #d98542;
  stroke-width: 13;
  stroke-linecap: round;
}

.cat-eyes {
  fill: none;
  stroke: #53303a;
  stroke-width: 3;
  stroke-linecap: round;
}

.z {
  fill: #fff;
  font: italic 700 44px var(--font-heading);
  transform-origin: 206px 530px;
  animation: float-off 4.5s linear infinite;
}

@keyframes snore {
  50% { transform: scale(0.5); }
}

@keyframes float-off {
  from { transform: scale(0.5); opacity: 0; }
  25% { opacity: 0.9; }
  to { transform: translate(70px, -130px) scale(1.6) rotate(10deg); opacity: 0; }
}
