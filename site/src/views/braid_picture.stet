// The braid as it grows, with a charm beside each crossing for the thing that it carried. A click
// on a strand or a charm is a shortcut to the reader, which the keyboard reaches by its own button.
import ../art/kitchen { ChildHead, ChildOnStool, Hand, Room, WallClock }
import ../art/things { ThingArt }
import ../art/weave { Lock, center_x }
import ../game
import ../reading
import ../rules/braid { Braid, Crossing, Side, braid_length }
import ../rules/cast
import ./reader

pub view BraidPicture() {
  braid = game.braid
  made = braid.crossings.size

  <svg
    class="picture"
    viewBox="0 0 320 750"
    preserveAspectRatio="xMidYMid slice"
    role="img"
    aria-label="A child’s braid, with {made} of {braid_length} crossings made"
  >
    <Room/>
    <WallClock minutes_left={braid_length - made}/>
    <ChildOnStool/>
    for lock in weave.locks(braid) key (lock.crossing, lock.tale) { <LockOfHair lock={lock}/> }
    <ChildHead/>
    if braid.is_done() { <Bow/> } else { <LooseEnds braid={braid}/> }
    for i, crossing in braid.crossings key i { <Charm number={i + 1} crossing={crossing}/> }
  </svg>
}

fn is_dim(tale: cast.Tale) -> Bool { reading.tale is some(other) and other != tale }

view LockOfHair(lock: Lock) {
  <g
    class="lock tale-{lock.tale.name}"
    class.dim={is_dim(lock.tale)}
    role="presentation"
    on.click={reader.open_tale(lock.tale)}
  >
    <path d={lock.path} stroke="#3a281d" stroke-width="28"/>
    <path d={lock.path} stroke="#6b4128" stroke-width="25"/>
    <path d={lock.path} stroke="#93603c" stroke-width="19"/>
    <path d={lock.path} stroke="#6b4128" stroke-width="16"/>
    <path class="ribbon" d={lock.path} stroke-width="10"/>
  </g>
}

view LooseEnds(braid: Braid) {
  for i, tale in [braid.left.tale, braid.middle.tale, braid.right.tale] key i {
    <g
      class="inked loose-end tale-{tale.name}"
      class.dim={is_dim(tale)}
      transform="translate({weave.loose_x(i - 1)} {weave.tip_y - 1})"
    >
      <path d="M-13.3 0q0 20 5 34l4-10q2 12 6 20l4-20 4 8q3-16 3.3-32" fill="#6b4128"/>
      <path class="silk" d="M-5 0h10v22l-5-6-5 6z" stroke="none"/>
    </g>
  }

  <g class="hands" style.translate="0 {weave.knot_y(braid.crossings.size) + 66}px">
    for side in Side.all {
      lane = weave.lane_of(side)
      <g transform="translate({weave.loose_x(lane)} 0) scale({lane} 1)"><Hand/></g>
    }
  </g>
}

view Bow() {
  <g class="inked" transform="translate({center_x} {weave.knot_y(braid_length) + 28})">
    <path
      d="M-14 0q-18 28-12 54l9-10 5 16 9-12 7 14 6-16 10 12 1-16 8 8Q30 24 14 0z"
      fill="#6b4128"
    />
    <g class="bow">
      <path
        class="silk tale-sea"
        d="M0 0q-24 12-40 36l13-1 2 13Q-12 24 0 0q12 24 25 48l2-13 13 1Q24 12 0 0z"
      />
      <path class="silk tale-farm" d="M0 0c-62-46-62 40 0 0 62-46 62 40 0 0z"/>
      <path d="M-8-1l-18-3M8-1l18-3"/>
      <rect class="silk tale-moon" x="-9" y="-10" width="18" height="20" rx="6"/>
    </g>
  </g>
}

view Charm(number: Int, crossing: Crossing) {
  lane = weave.lane_of(crossing.side)

  <g
    class="charm tale-{crossing.over.name}"
    class.dim={reading.tale is some(tale) and not crossing.touches(tale)}
    class.marked={reading.marked_crossings.has(number)}
    role="presentation"
    on.click={reader.open_crossing(number, crossing)}
    transform="translate({center_x + lane * 62} {weave.crossing_y(number)})"
  >
    <path class="ribbon" d="M0 0H{lane * -48}" stroke-width="2"/>
    <circle class="ribbon" r="17" fill="#fffaf0" stroke-width="3"/>
    <g transform="scale(0.56) translate(-24 -24)"><ThingArt thing={crossing.thing}/></g>
  </g>
}
