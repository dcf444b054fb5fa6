// The kitchen as Grandmother sees it, in a picture of 320 by 750.

pub view Room() {
  <path d="M0 0h320v750H0z" fill="#f9e0bd"/>
  <path d="M0 280h320" stroke="#f5d5aa" stroke-width="560" stroke-dasharray="14 20"/>
  <g class="inked">
    <path d="M-2 560h324v192H-2z" fill="#d9a873"/>
    <path
      d="M0 598h320M0 644h320M0 698h320M40 560v38M280 598v46M24 644v54M296 698v52"
      stroke="#bd8955"
    />
    <path d="M-2 544h324v16H-2z" fill="#fff4df"/>
    <path d="M222 16h104v132H222z" fill="#fff4df"/>
    <path d="M229 23h96v118h-96z" fill="#bfe5f2"/>
    <circle cx="296" cy="50" r="13" fill="#ffd84d" stroke="none"/>
    <path d="M229 126q50-24 96-8v23h-96z" fill="#9cc56b"/>
    <path d="M281 104h28v20h-28zM291 88h8v10h-8z" fill="#fff4df"/>
    <path d="M278 104l17-10 17 10zM289 88l6-6 6 6zM292 113h6v11h-6z" fill="#d9483f"/>
    <path d="M268 23h5v118h-5zM229 72h96v5h-96z" fill="#fff4df"/>
    <path d="M18 672q14-24 30 0" stroke-width="4"/>
    <rect x="6" y="670" width="56" height="52" rx="7" fill="#b5472f"/>
    <path d="M6 692q28 14 56 0"/>
    <path d="M29 693h10v12H29z" fill="#ffd84d"/>
  </g>
}

// Each crossing takes a minute, and school begins at eight.
pub view WallClock(minutes_left: Int) {
  <g class="inked" transform="translate(44 50)">
    <circle r="34" fill="#b5472f"/>
    <circle r="28" fill="#fffaf0"/>
    <circle
      r="12"
      stroke="#f7cf8a"
      stroke-width="24"
      stroke-linecap="butt"
      pathLength="60"
      stroke-dasharray="{minutes_left} 60"
      transform="rotate(-90) scale(1 -1)"
    />
    for hour in 0..12 { <path d="M0-25v3" transform="rotate({hour * 30})"/> }
    <path d="M0 2v-16" stroke-width="3.4" transform="rotate({240 - minutes_left / 2})"/>
    <path
      class="minute-hand"
      d="M0 3v-25"
      stroke-width="2.2"
      transform="rotate({-6 * minutes_left})"
    />
  </g>
}

pub view ChildOnStool() {
  <g class="inked">
    <path d="M122 480h26v130h-26zM172 480h26v118h-26z" fill="#fffaf0"/>
    <path d="M118 606h34v22h-34zM168 594h34v22h-34z" fill="#4a3328"/>
    <path d="M76 640h168v11H76z" fill="#a96c38"/>
    <path d="M82 484h16L80 728H66zM222 484h16l16 244h-14z" fill="#c58543"/>
    <rect x="56" y="466" width="208" height="22" rx="10" fill="#c58543"/>
    <path d="M134 170h52v50h-52z" fill="#52311e"/>
    <path
      d="M136 208q-52 4-66 42-18 56-22 100 2 26 42 40h140q40-14 42-40-4-44-22-100-14-38-66-42z"
      fill="#fffaf0"
    />
    <path
      d="M104 216l22-6q6 48 34 48t34-48l22 6q-2 56 12 84v84q26 44 22 82H70q-4-38 22-82v-84q14-28 12-84z"
      fill="#c4555a"
    />
    <path d="M92 384h136M104 398l-12 68M216 398l12 68M92 300l-10 48M228 300l10 48"/>
  </g>
}

pub view ChildHead() {
  <g class="inked">
    <ellipse cx="88" cy="128" rx="10" ry="15" fill="#dca277"/>
    <ellipse cx="232" cy="128" rx="10" ry="15" fill="#dca277"/>
    <path
      d="M160 40c-84 0-92 100-42 144 14 10 26 4 28-2q14 12 28 0c2 6 14 12 28 2 50-44 42-144-42-144z"
      fill="#6b4128"
    />
    <path
      d="M150 44q-34 60-4 138M170 44q34 60 4 138M160 40q2-16 16-18M160 40q-4-10-12-12"
      stroke-width="1.8"
    />
    <path
      d="M128 54q-44 56-6 118M138 54q-34 58-2 122M192 54q44 56 6 118M182 54q34 58 2 122M156 56q-10 60-2 120M164 56q10 60 2 120"
      stroke="#875636"
      stroke-width="2"
    />
  </g>
}

// Grandmother's right hand, closed round a strand that hangs through the origin.
pub view Hand() {
  <g class="inked">
    <path d="M10-16q20-4 30 14l22 14-16 26-26-14Q8 22 8 12z" fill="#d39a70"/>
    for finger in 0..4 {
      <rect x={finger - 17} y={finger * 9 - 16} width="36" height="9" rx="4.5" fill="#d39a70"/>
    }
    <path d="M13-14l14 2 4 36-18-6z" fill="#d39a70" stroke="none"/>
    <path d="M2 2h4v9H2z" fill="#ffd84d"/>
    <path d="M54 2l60 28v62L34 38z" fill="#7d9a6a"/>
    <path d="M48-1l9 3-21 38-9-6z" fill="#fffaf0"/>
  </g>
}
