import ../rules/troubles { Trouble }
import ./face { Face }

pub view SeaScene(troubles: [Trouble]) {
  <path
    d="M0 0h300v120H0z"
    fill={if troubles.has(:storm) { "#75859c" } else { "#fde6cf" }}
    stroke="none"
  />
  <path d="M18 26h40M34 18h34M226 20h44" stroke="#ffffff99" stroke-width="9"/>
  <path d="M0 74h300v46H0z" fill="#8fd6cf" stroke="none"/>
  if troubles.has(:serpent) { <Serpent/> }
  if troubles.is_empty() { <Island/> }
  <g transform={boat_place(troubles)}><Boat troubles={troubles}/></g>
  if troubles.has(:sandbank) {
    <path d="M-2 104q110-22 304-8v26H-2z" fill="#efd08c"/>
  } else {
    <path d={surf(if troubles.has(:storm) { 22 } else { 8 })} fill="#3aa7a6"/>
  }
  for trouble in troubles { <Happening trouble={trouble}/> }
}

fn surf(depth: Int) -> Text { "M-2 95" + "q16 {depth} 31 0".repeat(10) + "v27H-2z" }

fn boat_place(troubles: [Trouble]) -> Str {
  if troubles.has(:storm) { return "translate(112 98) rotate(-13)" }
  if troubles.has(:sandbank) { return "translate(112 92) rotate(8)" }
  if troubles.has(:leak) { "translate(112 106) rotate(9)" } else { "translate(112 98)" }
}

view Captain(is_happy: Bool) {
  <path d="M-11 0q0-18 11-18t11 18z" fill="#f5bd36"/>
  <circle cy="-25" r="10.5" fill="#c68b5e"/>
  <path d="M-12-32l2-9q10-5 20 0l6 9z" fill="#2d4f7c"/>
  <g transform="translate(0 -24.5)"><Face is_happy={is_happy}/></g>
}

view Boat(troubles: [Trouble]) {
  <g transform="rotate({if troubles.has(:mast) { 74 } else { 0 }} 0 -16)">
    <path d="M0-16v-70" stroke-width="2.4"/>
    <path d="M0-86l-16 5 16 5z" fill="#d9483f"/>
    <path d="M3-78q34 14 38 42H3z" fill="#fffaf0"/>
  </g>
  if troubles.has(:tangle) {
    // The rope runs from her boots to the masthead, wherever that is.
    rope = if troubles.has(:mast) {
      "M58-33C40-30 10-42 18-54s18 6-2 8C-10-44-4-78-22-77q-18 0-8 11"
    } else {
      "M0-76q-46-2-30 10"
    }
    <g transform="translate(-28 -64) rotate(180)"><Captain is_happy={false}/></g>
    <path d="{rope}q16-4 2-10-20 10 10 16l-20 4 18 4" stroke="#96623a" stroke-width="2.4"/>
  } else {
    <g transform="translate(-26 -16)"><Captain is_happy={troubles.is_empty()}/></g>
  }
  <path d="M12-31h20v16H12zM22-31v16M12-24h20" fill="#e886a8"/>
  <path d="M-52-19q52 6 108-2Q46 8 24 8h-52q-18 0-24-27z" fill="#b5472f"/>
  <path d="M-46-11q46 6 95-2" stroke="#fff4df" stroke-width="2"/>
}

view Serpent() {
  <path d="M244 104c0-44 44-44 44 0h-13c0-24-18-24-18 0z" fill="#79b356"/>
  <path d="M212 22l6-9 4 11 10-3-2 11 10 3-7 8" fill="#f0ad2e"/>
  <path d="M212 104c-6-22 12-38 2-52-34 8-38-28-6-31 44-2 20 54 24 83z" fill="#79b356"/>
  <g transform="translate(205 37) scale(1.3)"><Face is_happy={false}/></g>
  <path d="M196 28l6 3M214 28l-6 3"/>
}

view Island() {
  <path d="M196 104q46-46 106-6v8z" fill="#efd08c"/>
  <path d="M230 64h38v18h-38z" fill="#e886a8"/>
  <path
    d="M230 64h38v5q-5 6-9 0-5 6-10 0-5 6-10 0-4 6-9 0zM239 64v-8M249 64v-8M259 64v-8"
    fill="white"
  />
  <path d="M239 52v-1M249 52v-1M259 52v-1" stroke="#f59331" stroke-width="4"/>
}

// What a trouble adds in front of the scene. Those that aren't here are drawn as part of it.
view Happening(trouble: Trouble) {
  match trouble {
    :gust => {
      <path d="M160 56q30 4 36-12t-12-6 38-6" stroke="#7a9db0" stroke-width="2"/>
      <path d="M228 18l34-10 8 26-34 10z" fill="#fff4d0"/>
      <path d="M238 34q4-12 14-6M254 17l8 5m-1-7l-5 9" stroke="#d9483f"/>
    }
    :storm => <path d="M238 4l-18 32h13l-10 30 30-40h-14l13-22z" fill="#ffd84d"/>
    :seaweed => for frond in 0..6 {
      <path d="M{58 + frond * 22} 122q-10-12 0-22t-2-22" stroke="#3f7d3a" stroke-width="5"/>
    }
    :leak => <path
      d="M152 94q8-44 28-6M152 94q16-60 42-10M152 94q-2-26-10-20"
      stroke="#4a9be0"
      stroke-width="2.6"
      stroke-dasharray="7 5"
    />
    else => {}
  }
}
