// What each theme brings indoors. It's mostly down the left wall, which a dream never covers.
import ./themes { Theme }

pub view Decor(theme: Theme) {
  match theme {
    :home | :morning => <ShelfAndMobile/>
    :sea => <Reef/>
    :snow => <Fir/>
    :forest => <OwlTree/>
    :desert => <Cactus/>
    :clouds => <Balloon/>
    :space => <Rocket/>
  }
}

// Specks in the air, which are bubbles, snowflakes or fireflies as the theme's style has it.
pub view Motes(theme: Theme) {
  <g class="motes {theme.name}">
    for index in 0..16 {
      <circle
        cx={30 + index * 379 % 940}
        cy={60 + index * 233 % 520}
        r={3 + index % 4}
        style.animation-delay="{-index * 1130}ms"
      />
    }
  </g>
}

const star = "M0-24l7 16 17 2-13 12 4 17-15-9-15 9 4-17-13-12 17-2z"

view ShelfAndMobile() {
  <g class="hanging" fill="#ffdf8e">
    <path
      d="M140 0V70M70 150V92Q140 50 210 92V128M140 70V180"
      fill="none"
      stroke="#fff"
      stroke-width="2"
      opacity=".5"
    />
    <path d={star} transform="translate(70 168)"/>
    <path d={star} transform="translate(210 142) scale(.75)"/>
    <path d="M146 178a30 30 0 1 0 20 46a26 26 0 0 1-20-46z"/>
  </g>
  <rect x="56" y="316" width="20" height="64" rx="3" fill="#e2766f"/>
  <rect x="78" y="304" width="16" height="76" rx="3" fill="#6fb7c9"/>
  <rect x="96" y="322" width="22" height="58" rx="3" fill="#e8c268"/>
  <rect
    x="134"
    y="314"
    width="16"
    height="66"
    rx="3"
    fill="#a992e8"
    transform="rotate(-13 134 380)"
  />
  <path d="M190 352q-30-24-22-46q20 10 22 36q2-36 24-44q4 30-24 54z" fill="#5fae86"/>
  <path d="M172 350h36l-5 30h-26z" fill="#d98a62"/>
  <rect class="shelf" x="40" y="380" width="186" height="12" rx="5"/>
}

view Reef() {
  <g class="rooted" fill="none" stroke-width="20" stroke-linecap="round">
    <path d="M40 690c-40-90 40-130 0-230s40-130 10-220" stroke="#2fb08a"/>
    <path d="M104 690c30-80-30-120 0-200s-20-90 0-140" stroke="#57cf9a"/>
  </g>
  <g class="floating">
    <path
      d="M140 160q-12 30 0 56t0 44M166 160q12 34 0 66t0 50M192 160q-10 28 0 50t0 40"
      fill="none"
      stroke="#ffc4e4"
      stroke-width="5"
      stroke-linecap="round"
      opacity=".8"
    />
    <path
      d="M112 156a54 58 0 0 1 108 0q-14 16-27 4q-14 14-27 0q-14 14-27 0q-14 12-27-4z"
      fill="#ff9fd0"
    />
  </g>
  for index in 0..3 {
    <g transform="translate(0 {330 + index * 90})">
      <g class="fish" style.animation-delay="{-4 - index * 7}s">
        <path d="M0 0l-22-16v32zM-4 0q30-34 66 0q-36 34-66 0z" fill="#ffab4a"/>
        <circle cx="44" cy="-3" r="3" fill="#221a3d"/>
      </g>
    </g>
  }
}

view Fir() {
  <path d="M130 150l62 110h-30l60 110h-36l64 130H10l64-130H38l60-110H68z" fill="#1f6b6b"/>
  <path
    d="M130 150l40 70q-20 14-40 0q-20 14-40 0zM98 260h64l24 44q-28 16-56 0q-28 16-56 0zM74 370h112l22 46q-40 18-78 0q-40 18-78 0z"
    fill="#fff"
  />
  <rect x="116" y="500" width="28" height="190" fill="#5a4660"/>
  for index in 0..25 {
    <path d="M{index * 40} 0h40l-20 {36 + index * 53 % 60}z" fill="#dff3ff" opacity=".85"/>
  }
  <path d="M0 800V730q120-40 300 10t400 0t300-20V800Z" fill="#eef6ff"/>
}

view OwlTree() {
  <path d="M0 0h96q-20 130-8 290l150-20v20l-148 36q0 240 40 380H0z" fill="#4a3326"/>
  <path d="M0 0h330a56 56 0 0 1-80 56a64 64 0 0 1-110 26a76 76 0 0 1-140 20z" fill="#3f9a5c"/>
  <path d="M138 176l20 16h28l20-16q14 60 0 88q-34 30-68 0q-14-28 0-88z" fill="#c79a62"/>
  <ellipse cx="172" cy="254" rx="22" ry="22" fill="#f1dcb4"/>
  <g class="blinking">
    for x in [156, 188] {
      <circle cx={x} cy="212" r="14" fill="#fff6d6"/>
      <circle cx={x} cy="212" r="7" fill="#221a3d"/>
    }
  </g>
  <path d="M166 222h12l-6 14z" fill="#ff9d3c"/>
  <path d="M88 420q60-6 56 26h-56zM90 462q40-4 38 18h-38z" fill="#f0685a"/>
}

view Cactus() {
  <g fill="none" stroke="#4f9a62" stroke-linecap="round" stroke-linejoin="round">
    <path d="M110 690V330" stroke-width="50"/>
    <path d="M110 450H50V380M110 420h56V352" stroke-width="30"/>
  </g>
  <path d={star} transform="translate(110 304) scale(.7)" fill="#ff8fb0"/>
  <g class="floating">
    <path
      d="M70 140c0-76 140-76 140 0c0 44-30 40-34 84c-4 34-34 34-36 0c-2-40-70-24-70-84z"
      fill="#fff3d6"
      stroke="#ffcf5c"
      stroke-width="9"
    />
    <path
      d="M112 122l28 20q20 16 16 52"
      fill="none"
      stroke="#53303a"
      stroke-width="6"
      stroke-linecap="round"
    />
  </g>
  <path d="M0 800V716q160-30 340 24t660-14V800Z" fill="#e9a253"/>
}

const cloud = "M0 0a28 28 0 0 1 8-54a40 40 0 0 1 76-10a32 32 0 0 1 46 18a24 24 0 0 1 0 46z"

view Balloon() {
  <g class="floating">
    <path d="M118 260l6 36M162 260l-6 36" stroke="#fff" stroke-width="3"/>
    <path d="M116 262c-110-100-50-190 24-190s134 90 24 190z" fill="#ffe08a"/>
    <path d="M130 262c-50-100-30-190 10-190s60 90 10 190z" fill="#f2607a"/>
    <rect x="120" y="294" width="40" height="30" rx="6" fill="#9a6244"/>
  </g>
  <g fill="#fff" opacity=".9">
    <path d={cloud} transform="translate(30 430)"/>
    <path d={cloud} transform="translate(860 250) scale(.9)"/>
    for x in [-30, 190, 410, 630, 850] {
      <path d={cloud} transform="translate({x} 830) scale(1.7 1)"/>
    }
  </g>
}

view Rocket() {
  <g class="floating">
    <g transform="translate(140 210) rotate(20)">
      <path d="M-18 66q18 100 36 0z" fill="#ffb84a"/>
      <path d="M-30 10l-32 70 40-18h44l40 18-32-70z" fill="#f2607a"/>
      <path d="M0-110q62 70 26 176h-52q-36-106 26-176z" fill="#f3eeff"/>
      <circle cy="-24" r="17" fill="#56b7e8" stroke="#8f86f0" stroke-width="6"/>
    </g>
  </g>
  <circle cx="66" cy="410" r="30" fill="#7fe0d0"/>
  <circle cx="944" cy="300" r="22" fill="#ff9fd0"/>
}
