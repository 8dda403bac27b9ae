// What every bedroom has. A room is 1000 wide and 800 high, and takes its colors from its theme.

// These paints have no color of their own, so that one set serves every room.
pub view Paints() {
  <defs>
    <linearGradient id="shade" x2="0" y2="1">
      <stop stop-color="#05031a" stop-opacity=".5"/>
      <stop offset="1" stop-color="#05031a" stop-opacity="0"/>
    </linearGradient>
    <linearGradient id="haze" x2="0" y2="1">
      <stop offset=".2" stop-color="#fff" stop-opacity="0"/>
      <stop offset="1" stop-color="#fff" stop-opacity=".3"/>
    </linearGradient>
    <radialGradient id="glow">
      <stop stop-color="#ffe2a0" stop-opacity=".55"/>
      <stop offset=".45" stop-color="#ffe2a0" stop-opacity=".16"/>
      <stop offset="1" stop-color="#ffe2a0" stop-opacity="0"/>
    </radialGradient>
    <pattern id="wallpaper" width="100" height="100" patternUnits="userSpaceOnUse">
      <path d="M25 15l6 10-6 10-6-10zM75 65l6 10-6 10-6-10z" fill="#fff" opacity=".06"/>
      <path d="M0 0v100M50 0v100" stroke="#fff" stroke-width="2" opacity=".03"/>
    </pattern>
    <clipPath id="room-edge"><rect width="1000" height="800" rx="70"/></clipPath>
    <clipPath id="window-pane"><path d={window_outline}/></clipPath>
  </defs>
}

const window_outline = "M410 480V260a190 190 0 0 1 380 0V480Z"

pub view Walls() {
  <rect class="wall" width="1000" height="800"/>
  <rect width="1000" height="690" fill="url(#wallpaper)"/>
  <rect class="gloom" width="1000" height="690" fill="url(#shade)"/>
  <rect class="floor" y="690" width="1000" height="110"/>
  <rect class="wood" y="676" width="1000" height="16"/>
  <path d="M0 724h1000M0 762h1000" stroke="#000" stroke-width="2" opacity=".14"/>
  <ellipse class="curtain" cx="440" cy="775" rx="430" ry="30" opacity=".55"/>
}

// Its children are the view outside.
pub view ArchedWindow(children: view()) {
  <g clip-path="url(#window-pane)">
    <rect class="sky" x="410" y="70" width="380" height="410"/>
    <rect x="410" y="70" width="380" height="410" fill="url(#haze)"/>
    children()
  </g>
  <path class="frame" d={window_outline} stroke-width="16"/>
  <path class="frame" d="M600 70V480M410 290H790" stroke-width="7"/>
  <rect class="trim" x="380" y="476" width="440" height="20" rx="8"/>
  <Curtain/>
  <g transform="translate(1200) scale(-1 1)"><Curtain/></g>
  <rect class="wood" x="300" y="36" width="600" height="12" rx="6"/>
  <circle class="wood" cx="298" cy="42" r="13"/>
  <circle class="wood" cx="902" cy="42" r="13"/>
}

view Curtain() {
  <path class="curtain" d="M322 44H470C462 190 420 310 372 372C392 430 400 490 398 540H322Z"/>
  <path
    d="M352 48C354 180 350 300 344 368V540M390 48C390 180 374 300 354 368L370 540M430 48C424 180 396 300 364 368"
    fill="none"
    stroke="#000"
    stroke-width="6"
    opacity=".14"
  />
  <rect x="318" y="362" width="62" height="14" rx="7" fill="#ffcf5c"/>
}

pub view Nightstand() {
  <circle class="lamplight" cx="920" cy="620" r="250" fill="url(#glow)"/>
  <path class="wood" d="M862 690h116v88h-12v-22h-92v22h-12z"/>
  <rect x="874" y="706" width="92" height="38" rx="5" fill="#000" opacity=".18"/>
  <circle cx="920" cy="725" r="5" fill="#ffcf5c"/>
  <rect class="trim" x="854" y="682" width="132" height="13" rx="6"/>
  <path class="curtain" d="M916 640h8v14c18 6 18 28 6 28h-20c-12 0-12-22 6-28z"/>
  <path
    d="M896 592h48l18 52h-84z"
    fill="#ffe6ab"
    stroke="#ffe6ab"
    stroke-width="6"
    stroke-linejoin="round"
  />
}

// Its children are whoever lies between the pillow and the quilt.
pub view Bed(children: view()) {
  <rect class="wood" x="30" y="510" width="32" height="272" rx="10"/>
  <circle class="trim" cx="46" cy="502" r="22"/>
  <rect class="wood" x="50" y="706" width="770" height="40" rx="8"/>
  <rect x="62" y="656" width="742" height="56" rx="18" fill="#d9d2ee"/>
  <path
    d="M66 640C56 590 90 580 140 590C200 590 250 600 246 640C246 668 200 668 150 666C100 668 70 668 66 640Z"
    fill="#f6f1ff"
  />
  children()
  <path class="quilt" d={quilt_outline}/>
  <path d={quilt_outline} fill="url(#haze)" opacity=".4"/>
  <path
    d="M200 626C204 606 222 598 246 598C232 640 232 700 240 752H208C196 710 194 660 200 626Z"
    fill="#f6f1ff"
  />
  <rect class="wood" x="802" y="620" width="28" height="162" rx="10"/>
  <circle class="trim" cx="816" cy="614" r="19"/>
}

const quilt_outline =
  "M214 610C270 586 380 596 470 610C560 620 640 604 720 616C770 622 802 630 804 660V752H214Z"

pub view Sleeper(is_awake: Bool) {
  <g class="sleeper" class.awake={is_awake}>
    <rect class="curtain" x="140" y="606" width="110" height="80" rx="34"/>
    <circle cx="156" cy="586" r="50" fill="#e9b48f"/>
    <circle cx="138" cy="606" r="9" fill="#e2766f" opacity=".5"/>
    <circle cx="192" cy="590" r="8" fill="#e2766f" opacity=".5"/>
    <g class="features">
      if is_awake {
        <path d="M144 586l1 5M179 576l1 5" stroke-width="8"/>
        <path d="M155 606q16 12 24-7"/>
      } else {
        <path d="M134 590q11 8 20-5M170 580q11 8 20-5"/>
        <ellipse class="snore" cx="169" cy="608" rx="4" ry="5"/>
      }
    </g>
    <path class="cap" d="M108 580C96 560 82 556 74 572C66 520 120 496 186 546Z"/>
    <path
      d="M108 580Q138 548 186 546"
      fill="none"
      stroke="#fff"
      stroke-width="17"
      stroke-linecap="round"
    />
    <circle cx="75" cy="578" r="12" fill="#fff"/>
  </g>
}

pub view Cat() {
  <g class="cat">
    <path d="M672 622C668 574 770 568 780 626Z"/>
    <path d="M650 600l2-28 18 14h14l18-14 2 28c0 34-54 34-54 0z"/>
    <path class="tail" d="M774 618c14 20-30 18-52 12"/>
    <path class="cat-eyes" d="M660 604q6 6 12 0M682 604q6 6 12 0"/>
  </g>
}

pub view Snores() {
  for index in 0..3 {
    <text class="z" x="206" y="530" style.animation-delay="{-1.5 * F64(index)}s">"z"</text>
  }
}
