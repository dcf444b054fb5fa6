import ../rules/troubles { Trouble }
import ./face { Face }

pub view MoonScene(troubles: [Trouble]) {
  <path
    d="M0 0h300v120H0z"
    fill={if troubles.has(:darkness) { "#15122e" } else { "#383274" }}
    stroke="none"
  />
  if not troubles.has(:darkness) {
    for speck in 1..26 {
      <circle
        cx={speck * 71 % 300}
        cy={speck * speck * 7 % 76}
        r="0.9"
        fill="#e6defd"
        stroke="none"
      />
    }
  }
  <path d="M0 84q50-26 120 0t180-12v48H0z" fill="#4b4590" stroke="none"/>
  <path d="M-2 112q140-42 304-4v14H-2z" fill="#4f8077"/>
  if troubles.has(:darkness) { <EyesInTheDark is_moon_in_pine={troubles.has(:pine)}/> }
  <g transform={moon_place(troubles)}><Moon troubles={troubles}/></g>
  <g transform="translate(84 102)"><Pine/></g>
  <g transform="translate(34 110) scale(0.7)"><Pine/></g>
  for trouble in troubles { <Happening trouble={trouble}/> }
  if troubles.has(:thistles) {
    // She sits on them even at the top of the pine.
    <g transform={if troubles.has(:pine) { some("translate(-30 -14) scale(0.75)") } else { none }}>
      <Thistles/>
    </g>
  }
}

fn moon_place(troubles: [Trouble]) -> Str {
  if troubles.is_empty() { return "translate(170 40) scale(1.15)" }
  if troubles.has(:pine) { "translate(98 31) rotate(22)" } else { "translate(170 68)" }
}

view Moon(troubles: [Trouble]) {
  <circle r="34" fill="#fff3bd22" stroke="#fff3bd11" stroke-width="14"/>
  if troubles.has(:hunger) {
    <path d="M10-23a25 25 0 1 0 0 46 28 28 0 0 1 0-46z" fill="#fff0b0"/>
    <g transform="translate(-13 0)"><Face is_happy={false}/></g>
  } else {
    <circle r="25" fill={if troubles.has(:chill) { "#a9d4f5" } else { "#fff0b0" }}/>
    <path d="M-12-14h0M14-11h0M7 18h0" stroke="#00000018" stroke-width="7"/>
    <path d="M-13 4h0M13 4h0" stroke="#f6b5a0" stroke-width="7"/>
    <g transform="scale(1.5)"><Face is_happy={troubles.is_empty()}/></g>
  }
}

view Pine() {
  <path d="M-3 0v-12h6V0z" fill="#774a29"/>
  <path d="M0-62l13 20H7l12 16h-8l13 17h-48l13-17h-8l12-16h-6z" fill="#2f6b55"/>
}

// What a trouble adds in front of the scene. Those that aren't here are drawn as part of it.
view Happening(trouble: Trouble) {
  match trouble {
    :boulders => <path
      d="M116 98l4-28 18-14 15 10 3 32zM184 98l3-34 20-10 18 18 4 28zM130 72l6 8M208 68l-4 12"
      fill="#9794ad"
    />
    :snoring => {
      <path
        d="M220 100c-16-6-8-24 4-22 0-20 28-24 34-8 18-8 30 8 22 18 16 2 14 16 2 16z"
        fill="#d5e2f2"
      />
      <path d="M232 80q3 3 7 0M247 80q3 3 7 0M241 90a3 3 0 1 0 4 0z"/>
      <path d="M248 46h7l-7 8h7M262 24h11l-11 13h11" stroke="white" stroke-width="2"/>
    }
    :chill => <path
      d="M136 52l-4 6 4 6-4 6 4 6M204 52l4 6-4 6 4 6-4 6M126 58l-3 5 3 5M214 58l3 5-3 5"
      stroke="#cfe8fb"
      stroke-width="2"
    />
    :crack => <path d="M176 44l-7 9 8 5-8 7 12 7-3 8 6 8" stroke-width="2"/>
    :hunger => <path
      d="M196 82h30q-2 13-15 13t-15-13zM216 82l12-16"
      fill="#fff4df"
      stroke="#fff4df"
      stroke-width="2"
    />
    else => {}
  }
}

view EyesInTheDark(is_moon_in_pine: Bool) {
  <path
    d="M232 44h0m9 0h0M{if is_moon_in_pine { 160 } else { 120 }} 30h0m9 0h0M262 86h0m9 0h0M26 40h0m9 0h0"
    stroke="#ffe27a"
    stroke-width="4.5"
  />
}

view Thistles() {
  for thistle in 0..6 {
    <g transform="translate({135 + thistle * 14} {106 - thistle % 2 * 4})">
      <path d="M0 0l-8-9 7 3v-7h2v7l7-3z" fill="#8fc07a"/>
      <path d="M0-12l-6-9 4 2 2-5 2 5 4-2z" fill="#dc8fe0"/>
    </g>
  }
}
