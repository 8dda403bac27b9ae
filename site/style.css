@import "stet/look";

@palette { color: #8f86f0 }

:root {
  --font-heading: "Iowan Old Style", "Palatino Linotype", Palatino, Georgia, serif;
  --radius: 12px;
  --ink: #221a3d;
  --tile: #f1e7d3;
  --gold: #ffcf5c;
  --soft: rgb(255 255 255 / 0.74);
  --accent-glow: #c5bcff;
  --wall: #383178;
  --floor: #251d4d;
  --sky: #141a55;
  --wood: #6b4a6e;
  --curtain: #8a4f9e;
  --quilt: #4a58b8;
  background: #100e26;
}

@media (prefers-reduced-motion: reduce) {
  *,
  ::before,
  ::after {
    animation: none !important;
    transition: none !important;
  }
}
