// A finished braid as text for an address, such as "monday-ladder-whale-…".
import ./braid { Braid, cargo }
import ./cast { Thing }
import ./mornings { Morning, Weekday }

// Whether the text names the braid's morning, and then each thing that was carried.
spec fn spells(text: Str, braid: Braid) -> Bool {
  words = text.parts('-')
  words.size == braid.crossings.size + 1
    and words[0] == braid.morning.day.name
    and every i in 0..braid.crossings.size { words[i + 1] == braid.crossings[i].thing.name }
}

pub fn encode(braid: Braid) -> Text {
  claim if braid.is_done() { spells(result, braid) }

  proof names_split_again(braid.carried().map(thing => thing.name))
  "{braid.morning.day.name}-{braid.carried().map(thing => thing.name).join("-")}"
}

// Returns none unless the text is a whole braid that could have been played.
pub fn decode(text: Str) -> Braid? {
  claim if result is some(opened) { spells(text, opened) and opened.crossings.size == 15 }
  claim every sent: Braid {
    if sent.is_done() and spells(text, sent) { result is not none }
  }

  (day, some(names)) = text.cut('-') else return none
  var carried = List<Thing>()
  for name in names.split('-') { carried.push(try Thing.from_name(name)) }
  proof cut_is(text, '-')
  proof parts_join(day, '-', names)
  prove carried.size == names.parts('-').size
  prove every i in 0..carried.size { names.parts('-')[i] == carried[i].name }
  morning = Morning(1, try Weekday.from_name(day))
  prove every sent: Braid {
    if spells(text, sent) { sent.morning == morning and cargo(sent.crossings) == carried }
  }

  braid = try Braid.replay(morning, carried)
  if braid.is_done() { braid } else { none }
}

proof fn names_split_again(names: [Str]) {
  require every name in names { not name.has('-') }
  claim if names.size > 0 { names.join("-").parts('-').size == names.size }
  claim every i in 0..names.size { names.join("-").parts('-')[i] == names[i] }

  if names.size > 1 { names_split_again(names[..names.size - 1]) }
}

// A link always opens, on the morning and the crossings that it was made from.
pub proof fn opens_the_same_braid(braid: Braid) {
  require braid.is_done()
  claim if encode(braid) returns text and decode(text) returns found { found is not none }
  claim if decode(encode(braid)) is some(opened) {
    opened.morning == braid.morning and opened.carried() == braid.carried()
  }

  prove if encode(braid) returns text { spells(text, braid) }
}

expect decode("monday" + "-goose".repeat(15)) is not none
expect decode("monday" + "-goose".repeat(each(14, 16))) is none
expect decode(each("sunday", "tuesday", "") + "-goose".repeat(15)) is none
