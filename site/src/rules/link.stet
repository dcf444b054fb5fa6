// A finished braid as text for an address, such as "monday-ladder-whale-…".
import ./braid { Braid }
import ./cast { Thing }
import ./mornings { Morning }

pub fn encode(braid: Braid) -> Text {
  "{braid.morning.name}-{braid.carried().map(thing => thing.name).join("-")}"
}

// Returns none unless the text is a whole braid that could have been played.
pub fn decode(text: Str) -> Braid? {
  (day, some(names)) = text.cut('-') else return none
  var carried = List<Thing>()
  for name in names.split('-') { carried.push(try Thing.from_name(name)) }
  braid = try Braid.replay(try Morning.from_name(day), carried)
  if braid.is_done() { braid } else { none }
}

expect decode("monday" + "-goose".repeat(15)) is not none
expect decode("monday" + "-goose".repeat(each(14, 16))) is none
expect decode(each("sunday", "tuesday", "") + "-goose".repeat(15)) is none
