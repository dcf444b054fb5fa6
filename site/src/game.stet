// The page's state, and the only code that changes it.
import ./rules/braid { Braid }
import ./rules/cast { Thing }

// This is as long as the cards take to change places, in tale_card.css.
const crossing_time = 600ms

pub var braid = Braid(:monday)

// The cards slide under the pointer, so the second half of a double click would land on something
// that nobody chose. Clicks are ignored until they've settled.
pub action cross(thing: Thing) {
  skip if running

  if @braid.cross(thing) { await sleep(crossing_time) }
}
