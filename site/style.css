@import "stet/look";

@palette { color: #8f86f0 }

:root {
  --font-heading: "Iowan Old Style", "Palatino Linotype", Palatino, Georgia, serif;
  --radius: 12px;
  --ink: #221a3d;
  --tile: #f1e7d3;
  --gold: #ffcf5c;
  --soft: rgb(255 255 255 / 0.74);
  --accent-glow: #c5bcff;
  background: #100e26;
}

.game {
  min-height: 100dvh;
  color: #f6f2ff;
  outline: none;
}

.game > main {
  max-width: 26rem;
  margin: auto;
}

@media (prefers-reduced-motion: reduce) {
  *,
  ::before,
  ::after {
    animation: none !important;
    transition: none !important;
  }
}
