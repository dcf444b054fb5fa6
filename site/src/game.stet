// The page's state, and the only code that changes it.
import widgets/dialog
import ./rules/braid { Braid }
import ./rules/cast { Thing }
import ./rules/outlook { outlook }

// This is as long as the cards take to change places, in tale_card.css.
const crossing_time = 600ms

pub var braid = Braid(:monday)

// The thing that has the pointer or the focus.
var considered: Thing? = none

pub live prospect = if @considered is some(thing) { outlook(@braid, thing) } else { none }

pub fn consider(thing: Thing?) { @considered = thing }

// The cards slide under the pointer, so the second half of a double click would land on something
// that nobody chose. Clicks are ignored until they've settled.
pub action cross(thing: Thing) {
  skip if running

  @considered = none
  if @braid.cross(thing) { await sleep(crossing_time) }
}

pub fn undo() {
  cross.stop()
  var carried = @braid.carried()
  _ = carried.pop()
  @braid = Braid.replay(@braid.morning, carried) else panic("these were all carried before")
}

pub action comb_out() {
  skip if running

  if await dialog.confirm(
    "Comb out this braid and start over?",
    accept: "Comb it out",
    decline: "Keep it",
  ) {
    @braid = Braid(@braid.morning)
  }
}
