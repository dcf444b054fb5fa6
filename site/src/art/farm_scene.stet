import ../rules/troubles { Trouble }
import ./face { Face }

pub view FarmScene(troubles: [Trouble]) {
  is_happy = troubles.is_empty()
  (sky, grass) = colors(troubles)

  <path d="M0 0h300v120H0z" fill={sky} stroke="none"/>
  if troubles.has(:drought) or not (troubles.has(:gloom) or troubles.has(:frost)) {
    <circle
      cx="266"
      cy="24"
      r={if troubles.has(:drought) { 28 } else { 13 }}
      fill="#ffc93c"
      stroke="none"
    />
  }
  <path d="M-2 78q70-24 150-4t154-6v54H-2z" fill={grass}/>
  <Barn/>
  <g transform="translate(205 108) scale({if is_happy { 1.55 } else { 1.0 }})">
    <Turnip is_happy={is_happy}/>
  </g>
  <path d="M-2 106q80-8 150-3t154-1v20H-2z" fill="#96623a"/>
  <path d="M20 113h30M90 111h24M150 114h30M235 112h36" stroke="#774a29"/>
  <g
    transform={
      if troubles.has(:hayloft) { "translate(52 73) scale(0.68)" } else { "translate(128 106)" }
    }
  >
    <Farmer is_happy={is_happy}/>
  </g>
  if troubles.has(:frost) {
    <Frost flakes={if troubles.has(:drought) { "#5b8fd0" } else { "white" }}/>
  }
  for trouble in troubles {
    <Happening trouble={trouble} is_in_loft={troubles.has(:hayloft)}/>
  }
  if is_happy { <Rosette/> }
}

// The frost always whitens the grass, but leaves the sky to a drought or the dark.
fn colors(troubles: [Trouble]) -> (Literal, Literal) {
  is_frosty = troubles.has(:frost)
  (sky, grass): (Literal, Literal) = if troubles.has(:drought) {
    ("#fde6b0", "#dcc070")
  } else if troubles.has(:gloom) {
    ("#4a4d75", "#4f6d50")
  } else {
    (if is_frosty { "#a9bcd9" } else { "#cdeaf3" }, "#a9cf72")
  }

  (sky, if is_frosty { "#f2f7fb" } else { grass })
}

view Barn() {
  <path d="M16 104V42l36-26 36 26v62z" fill="#c94f3d"/>
  <path d="M10 44l42-32 42 32-4 4-38-28-38 28z" fill="#fff4df"/>
  <path d="M39 34h26v26H39z" fill="#e9c35c"/>
  <path d="M36 76h32v27H36zM36 76l32 27M68 76l-32 27" stroke="#fff4df" stroke-width="2.4"/>
}

view Turnip(is_happy: Bool) {
  <path
    d="M0-38q-26-2-24-20 20-2 24 20-14-20 0-29 14 9 0 29 4-22 24-20 2 18-24 20z"
    fill="#5aa04e"
  />
  <path d="M0-40c-36 0-32 36 0 42 32-6 36-42 0-42z" fill="#fff8ec"/>
  <path d="M0-40q-22 0-25 16 25-9 50 0-3-16-25-16z" fill="#b868b0"/>
  <g transform="translate(0 -17)"><Face is_happy={is_happy}/></g>
}

view Farmer(is_happy: Bool) {
  arms = if is_happy { "M-19-43l11 11h16l11-11" } else { "M-14-18l6-14h16l6 14" }

  <path d={arms} stroke-width="7"/>
  <path d={arms} stroke="#fff4df" stroke-width="4.4"/>
  <path d="M-8-35h16q5 16 2 33H2l-2-12-2 12h-8q-3-17 2-33z" fill="#4d7fb8"/>
  <path d="M-12-1h8M4-1h8" stroke-width="4.5"/>
  <circle cy="-44" r="10.5" fill="#f2c49b"/>
  <path d="M-17-51l8-3q9-16 18 0l8 3z" fill="#f0c552"/>
  <g transform="translate(0 -43.5)"><Face is_happy={is_happy}/></g>
}

// What a trouble adds in front of the scene. Those that aren't here are drawn as part of it.
view Happening(trouble: Trouble, is_in_loft: Bool) {
  match trouble {
    :drought => <path
      d="M100 84l8 5-5 6M160 82l-5 7 9 4M250 80l7 6-4 8m4-8l12 2M176 44q-5-6 0-12t0-12M160 50q-5-6 0-12t0-12"
      stroke="#b57b2f"
    />
    :brambles => {
      vine = "M300 92c-40-44-56 22-110 8-34-12 64-16 42-28-12-8-78 8-52-10 20-10 56-2 48-18M300 104c-50-50-110 10-146-10"
      <path
        d={vine}
        stroke="#3d5a2c"
        stroke-width="9"
        stroke-dasharray="1.4 8"
        stroke-linecap="butt"
      />
      <path d={vine} stroke="#3d5a2c" stroke-width="3"/>
    }
    :sulk => {
      <path d="M236 78l6-8c-10-28 44-30 42-8-1 12-20 16-34 12z" fill="white"/>
      <path d="M256 66V54l12-2v12" stroke-width="2"/>
      <path d="M254 66h0M266 64h0" stroke-width="6"/>
    }
    :gloom => {
      <path d="M246 76a21 21 0 0 1 42-4z" fill="#d9a441"/>
      <path d="M257 66q3 3 6 0M270 65q3 3 6 0"/>
      <path d="M256 38h6l-6 7h6M268 18h10l-10 12h10" stroke="#fff4df" stroke-width="2"/>
    }
    // The forms bury the farmer wherever he is.
    :paperwork => <g
      transform={if is_in_loft { some("translate(-28 5) scale(0.62)") } else { none }}
    >
      for sheet in 0..11 {
        <path
          d="M-8-10H8v20H-8zM-4-5h8M-4 0h8M-4 5h5"
          fill="white"
          transform="translate({100 + sheet * 23 % 60} {102 - sheet * sheet / 4}) rotate({sheet * 47})"
        />
      }
    </g>
    :crows => for crow in 0..7 {
      <g transform="translate({108 + crow * 29} {18 + crow * crow * 13 % 76})"><Crow/></g>
    }
    else => {}
  }
}

view Frost(flakes: Literal) {
  <path d="M179 85q2-18 26-18t26 18l-5-5-4 7-4-9-6 4-6-5-7 5-5-4-4 9-5-7z" fill="white"/>
  for flake in 0..12 {
    <path
      d="M-4 0h8M-2-3.5l4 7M2-3.5l-4 7"
      stroke={flakes}
      transform="translate({96 + flake * 18} {8 + flake * 29 % 48})"
    />
  }
}

view Rosette() {
  <path d="M228 86l-5 17 8-4 7 4-4-17z" fill="#4d7fb8"/>
  <circle cx="231" cy="83" r="8" fill="#4d7fb8"/>
  <circle cx="231" cy="83" r="3.5" fill="#ffd84d"/>
}

view Crow() {
  <path d="M-14 0l8-2-4-10q10 1 12 8 8-6 9 2Q4 10-14 0z" fill="#33303f"/>
  <path d="M11-4l6 2-6 2z" fill="#f0ad2e" stroke="none"/>
  <path d="M4 1h6L7 8z" fill="white" stroke="none"/>
  <path d="M7-3h0" stroke="white" stroke-width="2"/>
}
