// What each theme has outside its window, whose pane runs from (410, 70) to (790, 480).
import ./moon { Moon }
import ./themes { Theme }

pub view Outside(theme: Theme, night: Int) {
  match theme {
    :home => <Town night={night}/>
    :morning => <Sunrise/>
    :sea => <Whale/>
    :snow => <Aurora/>
    :forest => <Stag/>
    :desert => <Pyramids/>
    :clouds => <Rainbow/>
    :space => <RingedPlanet/>
  }
}

view Stars() {
  for index in 0..26 {
    <circle
      class="star"
      cx={420 + index * 137 % 360}
      cy={90 + index * index * 41 % 310}
      r={2 + index % 2}
      style.animation-delay="{-index * 370}ms"
    />
  }
}

const rooftops = "M410 480V420l40-32 40 32v14h22v-50l18-52 18 52v40h26v-14l44-34 20 16v-20h14v31l12 9v26h24v-30l46-30 56 40V480Z"

view Town(night: Int) {
  <Stars/>

  // This hides the stars that are behind the dark side of the moon.
  <circle cx="676" cy="206" r="50" fill="#1a2058"/>
  <circle cx="676" cy="206" r="130" fill="url(#glow)" opacity=".6"/>
  <g transform="translate(676 206) scale(50)"><Moon night={night}/></g>
  <path d={rooftops} fill="#0d0d33"/>
  <path d="M452 430h14v18h-14zM624 420h14v18h-14zM524 396h12v16h-12z" fill="#ffd98a"/>
}

view Sunrise() {
  <g class="rising">
    <circle cx="668" cy="226" r="230" fill="url(#glow)"/>
    <circle cx="668" cy="226" r="84" fill="#fff3b8" opacity=".5"/>
    <circle cx="668" cy="226" r="58" fill="#ffd84d"/>
  </g>
  <path
    d="M496 214q12-14 24 0q12-14 24 0M530 172q9-10 18 0q9-10 18 0"
    fill="none"
    stroke="#4b5c8a"
    stroke-width="4"
  />
  <path d={rooftops} fill="#c9796b"/>
}

view Whale() {
  <path d="M520 70h50l-90 410h-90zM640 70h40l-20 410h-90z" fill="#fff" opacity=".1"/>
  <g class="swaying">
    <path
      d="M470 350c0-70 90-90 160-60c40 18 70 30 84 0c-16-10-22-28-18-44c16 4 28 12 32 24c8-10 22-16 38-14c-2 22-12 34-28 38c-6 70-70 116-160 116c-70 0-108-24-108-60z"
      fill="#0b3763"
    />
    <path d="M474 368c50 16 120 22 190 24c-60 26-170 28-190-24z" fill="#9fd8e8"/>
    <circle cx="530" cy="342" r="6" fill="#dff"/>
  </g>
  <path d="M410 480V452q70-26 150 0t230-8V480Z" fill="#e6cf9a"/>
}

view Aurora() {
  <Stars/>
  <g class="swaying" fill="none" stroke-linecap="round">
    <path d="M400 270C500 130 600 290 800 130" stroke="#58ffb9" stroke-width="76" opacity=".22"/>
    <path d="M400 290C500 150 600 310 800 150" stroke="#58ffb9" stroke-width="30" opacity=".4"/>
    <path d="M400 200C520 80 620 210 800 70" stroke="#d98bff" stroke-width="44" opacity=".28"/>
  </g>
  <path d="M410 480V440l110-120 70 84 80-104 120 150V480Z" fill="#6f8fc4"/>
  <path d="M520 320l38 46-24-6-14 16-14-16-24 2zM670 300l42 52-26-8-16 20-16-20-24 8z" fill="#fff"/>
  <path d="M410 480V456q190-40 380 0V480Z" fill="#fff"/>
}

view Stag() {
  <circle cx="600" cy="330" r="200" fill="url(#glow)"/>
  <path d="M470 70h26l8 410h-40zM560 70h12l4 410h-20zM730 70h30l6 410h-42z" fill="#1d5a47"/>
  <path d="M410 70h380v120q-50 30-90-10q-50 30-100-14q-50 44-100 14q-40 40-90 10z" fill="#164a3b"/>
  <g fill="#0d2f28">
    <path d="M410 480V456q190-36 380 0V480Z"/>
    <path d="M622 446l4-56c-6-14 4-24 20-24h26l10-34 14-8 22 16-2 8-18 0-6 44-4 54h-7l-4-46h-34l-14 46z"/>
    <path
      d="M690 328l-14-34m7 18l-16-4m27 18l10-34m-5 18l16-6"
      stroke="#0d2f28"
      stroke-width="5"
      stroke-linecap="round"
    />
  </g>
}

view Pyramids() {
  <circle cx="600" cy="300" r="220" fill="url(#glow)"/>
  <circle cx="600" cy="290" r="112" fill="#ffe9a3"/>
  <path d="M580 440l100-130 110 130zM450 440l66-84 70 84z" fill="#b5552f"/>
  <path d="M680 310l110 130h-84zM516 356l70 84h-54z" fill="#7f3526"/>
  <path d="M410 480V424q100-20 190 8t190-8V480Z" fill="#e9a253"/>
}

view Rainbow() {
  <g fill="none" stroke-width="20">
    <circle cx="690" cy="470" r="270" stroke="#ff8f9c"/>
    <circle cx="690" cy="470" r="250" stroke="#ffd37a"/>
    <circle cx="690" cy="470" r="230" stroke="#9fe6a8"/>
    <circle cx="690" cy="470" r="210" stroke="#b79cff"/>
  </g>
  <g class="swaying">
    <path
      d="M380 500V430a44 44 0 0 1 84-14a52 52 0 0 1 96 14a40 40 0 0 1 70 6a56 56 0 0 1 104-16a48 48 0 0 1 86 20V500Z"
      fill="#fff"
    />
  </g>
}

view RingedPlanet() {
  <Stars/>
  <g class="swaying">
    <g transform="translate(610 300) rotate(-18)">
      <ellipse rx="170" ry="40" fill="none" stroke="#c9a6ff" stroke-width="16"/>
      <circle r="92" fill="#ffb27a"/>
      <path d="M-84-36h168M-90-8h180" stroke="#e9845f" stroke-width="12"/>
      <path d="M-170 0a170 40 0 0 0 340 0" fill="none" stroke="#e3d0ff" stroke-width="16"/>
    </g>
  </g>
}
