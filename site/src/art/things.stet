// A drawing of each thing, in a square of 48 units.
import ../rules/cast { Thing }

pub view ThingIcon(thing: Thing) {
  <svg class="thing-icon" viewBox="0 0 48 48" aria-hidden="true"><ThingArt thing={thing}/></svg>
}

pub view ThingArt(thing: Thing) {
  <g class="inked" data-thing={thing.name}>
    match thing {
      :ladder => <Ladder/>
      :goose => <Goose/>
      :sheep => <Sheep/>
      :honeypot => <Honeypot/>
      :star => <Star/>
      :owl => <Owl/>
      :cloud => <Cloud/>
      :cat => <Cat/>
      :lighthouse => <Lighthouse/>
      :whale => <Whale/>
      :kettle => <Kettle/>
      :octopus => <Octopus/>
    }
  </g>
}

view Ladder() {
  <g transform="rotate(10 24 24)">
    <path d="M16 8h16v3H16zM16 17h16v3H16zM15 26h18v3H15zM14 35h20v3H14z" fill="#e6b673"/>
    <path d="M15 3h4l-3 42h-4zM29 3h4l3 42h-4z" fill="#c58543"/>
  </g>
}

view Goose() {
  <path d="M19 38v7h4M26 38v7h4" stroke="#d9731a" stroke-width="2"/>
  <path
    d="M3 22q7 5 14 2t11 0q1-6-1-13a5.5 5.5 0 1 1 9 2q-2 3 1 9c6 12-3 18-14 18S5 32 3 22z"
    fill="white"
  />
  <path d="M37 6l9 4-9 3z" fill="#f59331"/>
  <path d="M14 29q8 9 16 0"/>
  <path class="eyes" d="M33 8h0"/>
}

view Sheep() {
  <path d="M14 34v9M20 35v8M28 35v8" stroke-width="3"/>
  <path
    d="M8 18a6 6 0 0 1 9-6 6 6 0 0 1 11 0 6 6 0 0 1 8 7 6 6 0 0 1 0 11 6 6 0 0 1-9 5 6 6 0 0 1-11 0 6 6 0 0 1-9-6 6 6 0 0 1 1-11z"
    fill="#fff8e8"
  />
  <path d="M33 18l-6 3 6 2q0 9 6 9t6-9l2-2-3-3q-5-5-11 0z" fill="#d9b199"/>
  <path d="M13 23q2 3 5 1M20 29q3 2 5-1M20 17q2-2 4 0M38 28h2"/>
  <path class="eyes" d="M36.5 23h0M41.5 23h0"/>
}

view Honeypot() {
  <path d="M15 14C4 22 6 38 15 43h18c9-5 11-21 0-29z" fill="#c9683c"/>
  <path d="M15 14l-4 4q1 8 5 3 1 11 5 8 2-2 2-8 4 5 7 0 5 7 7-3l-4-4z" fill="#ffc93c"/>
  <circle cx="24" cy="7" r="3" fill="#c9683c"/>
  <rect x="12" y="9" width="24" height="5" rx="2.5" fill="#e08c5a"/>
  <path d="M12 34q12 5 24 0" stroke="#ffe9bd" stroke-width="2"/>
}

view Star() {
  <path d="M24 4l6 13 14 2-10 10 3 14-13-7-13 7 3-14L4 19l14-2z" fill="#ffd84d"/>
  <path d="M21 28q3 3 6 0"/>
  <path d="M10 7l3 4M38 7l-3 4M24 42v4" stroke="#e9a912"/>
  <path class="eyes" d="M20 23h0M28 23h0"/>
}

view Owl() {
  <path d="M10 4l8 5q6-2 12 0l8-5c3 18 4 39-14 39S7 22 10 4z" fill="#a9744a"/>
  <ellipse cx="24" cy="34" rx="8" ry="8" fill="#efd5a8" stroke="none"/>
  <circle cx="18" cy="18" r="6" fill="white"/>
  <circle cx="30" cy="18" r="6" fill="white"/>
  <path d="M22 23h4l-2 5z" fill="#f59331"/>
  <path d="M19 32l2 2 2-2M25 35l2 2 2-2M19 43v3M29 43v3"/>
  <path class="eyes" d="M19 18h0M29 18h0"/>
}

view Cloud() {
  <path d="M11 32a8 8 0 0 1-1-16 11 11 0 0 1 21-4 7 7 0 0 1 9 6 7 7 0 0 1-2 14z" fill="#d5e2f2"/>
  <path d="M14 37l-2 5M23 38l-2 7M31 37l-2 5M38 37l-1 3" stroke="#4a9be0" stroke-width="2.4"/>
  <path d="M16 21q2 2 4 0M27 21q2 2 4 0M22 26q1.5 1.5 3 0"/>
}

view Cat() {
  <path d="M12 42C2 42 2 32 4 26q3-2 3 2c-1 6 0 9 5 10z" fill="#f0984a"/>
  <path d="M15 21q-7 13-4 23h19q2-12-5-23z" fill="#f0984a"/>
  <path d="M10 3l7 5h6l7-5 1 12q-1 9-11 9T9 15z" fill="#f0984a"/>
  <path d="M18 19l2-1 2 1M5 17h6M29 17h6"/>
  <path d="M24 25q5-2 7 2 6-1 6 4t-6 4q-3 4-7 1t0-11z" fill="#9c3f22"/>
  <path d="M27 31h18" stroke-width="2.4"/>
  <path d="M24 43l14-23"/>
  <path class="eyes" d="M16 14h0M24 14h0"/>
}

view Lighthouse() {
  <path d="M24 12L1 5v14L47 5v14z" fill="#ffe27a" stroke="none"/>
  <path d="M18 17h12l4 28H14z" fill="white"/>
  <path d="M17 23h14l1 6H16zM15.4 35h17.2l.9 6h-19z" fill="#d9483f"/>
  <path d="M20 9h8v8h-8z" fill="#ffd84d"/>
  <path d="M17 9l7-7 7 7z" fill="#d9483f"/>
  <path d="M15 17h18" stroke-width="2.2"/>
}

view Whale() {
  <path
    d="M2 30c0-16 22-17 28-3q6 5 8-4-6-2-5-8 5 0 7 4 2-4 7-3 0 6-4 7c0 14-11 18-25 18Q2 41 2 30z"
    fill="#5c93cf"
  />
  <path d="M3 33q8 4 14 0M21 35q3 5 6 0"/>
  <path d="M15 15q0-9-6-7M15 15q0-11 7-8" stroke="#6cc6ee" stroke-width="2.2"/>
  <path class="eyes" d="M14 28h0"/>
}

view Kettle() {
  <path d="M17 19c-2-17 24-17 22 0" stroke-width="2.6"/>
  <path d="M14 35Q6 32 3 20h5q2 6 8 6z" fill="#d9483f"/>
  <path d="M13 42c-4-14 3-25 15-25s19 11 15 25z" fill="#d9483f"/>
  <circle cx="28" cy="14.5" r="2.5" fill="#fff8e8"/>
  <path d="M13 36h30M35 23q3 2 4 6" stroke="#ffe9d6" stroke-width="2"/>
  <path d="M6 16q-4-3 0-6t0-6" stroke="#9fb3c4" stroke-width="2"/>
}

view Octopus() {
  arms = "M16 25q-9 7-13-1M17 27q-6 11-13 8M19 28q-1 13-8 14M22 28q1 10-2 16M26 28q-1 10 2 16M29 28q1 13 8 14M31 27q6 11 13 8M32 25q9 7 13-1"

  <path d={arms} stroke-width="5.4"/>
  <path d={arms} stroke="#e886a8" stroke-width="3"/>
  <path d="M15 26C6 14 14 3 24 3s18 11 9 23q-9 6-18 0z" fill="#e886a8"/>
  <path d="M21 22q3 3 6 0"/>
  <path class="eyes" d="M19 17h0M29 17h0"/>
}
