.moon-dark { fill: rgb(255 255 255 / 0.1); }
.moon-lit { fill: #fff3c9; }
