// The airport at dusk, behind the walkway.

const plane = "M0 0q-9-8-22-8h-88l-22-26h-10l9 30q4 12 26 12h92q12 0 15-8zM-52 4l-34 20h-12l20-20z"

pub view Terminal() {
  <svg class="terminal" viewBox="0 0 1200 570" aria-hidden="true">
    <defs>
      <linearGradient id="dusk" x2="0" y2="1">
        <stop offset="0" stop-color="#232a5c"/>
        <stop offset="0.5" stop-color="#7a4a86"/>
        <stop offset="0.82" stop-color="#f08a6c"/>
        <stop offset="1" stop-color="#ffc983"/>
      </linearGradient>
      <linearGradient id="polish" x2="0" y2="1">
        <stop offset="0" stop-color="#5b4468"/>
        <stop offset="0.3" stop-color="#2f2c50"/>
        <stop offset="1" stop-color="#1b1d36"/>
      </linearGradient>
    </defs>
    <rect width="1200" height="176" fill="url(#dusk)"/>
    <Airfield/>
    for x in 0..=1200 by 150 { <rect x={x - 3} width="6" height="176" fill="#171a33"/> }
    <rect y="52" width="1200" height="3" fill="#171a33"/>
    <rect y="176" width="1200" height="394" fill="url(#polish)"/>
    <rect y="170" width="1200" height="9" fill="#171a33"/>
    <Sign x={38} words="← Gates 1–24"/>
    <Sign x={982} words="No running, please"/>
  </svg>
}

view Airfield() {
  <circle cx="820" cy="150" r="34" fill="#ffe3a8"/>
  <g fill="#ffd9c4" opacity="0.22">
    <rect x="330" y="84" width="210" height="9" rx="4.5"/>
    <rect x="400" y="98" width="190" height="7" rx="3.5"/>
    <rect x="770" y="104" width="170" height="7" rx="3.5"/>
  </g>
  <path class="departing" d={plane} fill="#2b2850"/>
  <g fill="#3a3059">
    <path d="M0 176v-22h90v-10h120v10h420v4h260v-8h130v-42l-12-14v-12h14v-10h4v10h26v12l-12 14v42h160v26z"/>
    <path d={plane} transform="translate(230 138) scale(-1.1 1.1)"/>
  </g>
  <rect x="1014" y="85" width="32" height="7" fill="#ffd98a"/>
  for x in 20..1200 by 44 { <circle cx={x} cy="164" r="1.5" fill="#ffd98a"/> }
}

view Sign(x: Int, words: Str) {
  <g transform="translate({x} 0)">
    <path d="M24 0v20M156 0v20" stroke="#11132a" stroke-width="3"/>
    <rect y="18" width="180" height="36" rx="4" fill="#ffcf3f"/>
    <text x="90" y="42" text-anchor="middle" font-size="17" font-weight="700" fill="#171a33">
      {words}
    </text>
  </g>
}
