// The parts of the courtyard that never move. They run far past the picture's edges, so that they
// fill a window of any shape.
import ./layout { ground }

pub view Backdrop() {
  <g>
    <defs>
      <linearGradient id="sky" x1="0" y1="-60" x2="0" y2="140" gradientUnits="userSpaceOnUse">
        <stop offset="0" stop-color="#6db7e6"/>
        <stop offset="1" stop-color="#d5eef6"/>
      </linearGradient>
      <linearGradient id="plaster" x1="0" y1="0" x2="0" y2="1">
        <stop offset="0" stop-color="#b4b3c9"/>
        <stop offset="1" stop-color="#8f92b0"/>
      </linearGradient>
      <pattern id="bricks" width="120" height="96" patternUnits="userSpaceOnUse">
        <path class="brick" d="M8 8h26m5 0h26M24 20h26M78 52h26M62 64h26m5 0h22M14 82h26"/>
      </pattern>
      <pattern id="cobbles" width="44" height="26" patternUnits="userSpaceOnUse">
        <path class="cobble" d="M8 7h26M-14 20h26M30 20h26"/>
      </pattern>
    </defs>
    <rect x="-2000" y="-1000" width="4800" height="1300" fill="url(#sky)"/>
    <path class="cloud" d="M170 58a16 16 0 0 1 24-18a22 22 0 0 1 42 2a13 13 0 0 1 18 16z"/>
    <path class="cloud" d="M560 40a12 12 0 0 1 18-13a17 17 0 0 1 32 1a10 10 0 0 1 14 12z"/>
    <FarWall/>
    <rect class="near-wall" x="-2000" y="70" width="2136" height={ground - 70.0}/>
    <rect x="-2000" y="70" width="2136" height={ground - 70.0} fill="url(#bricks)"/>
    <rect class="neighbors-wall" x="664" y="44" width="2136" height={ground - 44.0}/>
    <rect x="664" y="44" width="2136" height={ground - 44.0} fill="url(#bricks)"/>
    <path class="cornice" d="M-2000 58H148v10l-8 10H-2000zM2800 32H652v10l8 10H2800z"/>
    <path class="plinth" d="M-2000 764H139v38H-2000zM2800 764H661v38H2800z"/>
  </g>
}

view FarWall() {
  <path
    class="distance"
    d="M136 112V92h50V80h34v32h60V84l14-40l14 40v28h150V90a26 26 0 0 1 52 0v22z"
  />
  <rect x="136" y="120" width="528" height={ground - 120.0} fill="url(#plaster)"/>
  <path class="roof" d="M136 126V104h96V82h22v22h330V86h30v18h50v22z"/>
  for row in 0..5 {
    for column in 0..5 {
      if row == 4 and column == 2 { continue }
      <g transform="translate({178 + column * 102} {158 + row * 118})">
        <rect class="far-window" width="36" height="58" rx="3"/>
        <path class="far-frame" d="M18 0v58M0 22h36M-5 61h46"/>
      </g>
    }
  }
  <path class="archway" d="M356 802V730a44 44 0 0 1 88 0v72z"/>
  <path class="street" d="M378 802V748a22 22 0 0 1 44 0v54z"/>
}

pub view Ground() {
  <rect class="ground" x="-2000" y={ground} width="4800" height="1500"/>
  <rect x="-2000" y={ground} width="4800" height="1500" fill="url(#cobbles)"/>
  <g class="bicycle" transform="translate(500 792)">
    <circle r="17"/>
    <circle cx="56" r="17"/>
    <path d="M0 0l16-26h32l8 26M0 0h24l24-26l-3-10h9M24 0L13-33m-6 0h13"/>
  </g>
  for x in [172, 318, 628] {
    <g transform="translate({x} 812)">
      <path class="leaves" d="M-12-20a13 13 0 0 1-4-24a16 16 0 0 1 31-2a14 14 0 0 1-3 26z"/>
      <path class="pot" d="M-15-22h30l-5 22h-20z"/>
    </g>
  }
  <g class="cat" transform="translate(244 818)">
    <path d="M-13 0q-4-20 5-27q-4-4-2-10v-9l7 5h6l7-5v9q2 6-2 10q9 7 5 27z"/>
    <path class="tail" d="M10-3q18 2 16-16"/>
    <path class="eyes" d="M-4-35v1M4-35v1"/>
  </g>
}
