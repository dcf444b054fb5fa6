// A finished braid as text for an address, such as "monday-ladder-whale-…" in week 1, or
// "7-monday-ladder-whale-…" in a later one.
import ./braid { Braid, cargo }
import ./cast { Thing }
import ./mornings { Morning, WeekNumber, Weekday }

// Whether the text names the braid's week, unless that's the first, and then its day and crossings.
spec fn spells(text: Str, braid: Braid) -> Bool {
  if braid.morning.week == 1 { return spells_day(text, braid) }
  (number, some(rest)) = text.cut('-') else return false
  number == "{braid.morning.week}" and spells_day(rest, braid)
}

// Whether the text names the braid's weekday, and then each thing that was carried.
spec fn spells_day(text: Str, braid: Braid) -> Bool {
  words = text.parts('-')
  words.size == braid.crossings.size + 1
    and words[0] == braid.morning.day.name
    and every i in 0..braid.crossings.size { words[i + 1] == braid.crossings[i].thing.name }
}

pub fn encode(braid: Braid) -> Text {
  claim if braid.is_done() { spells(result, braid) }

  day = encode_day(braid)
  if braid.morning.week == 1 { day } else { "{braid.morning.week}-{day}" }
}

fn encode_day(braid: Braid) -> Text {
  claim if braid.is_done() { spells_day(result, braid) }

  proof names_split_again(braid.carried().map(thing => thing.name))
  "{braid.morning.day.name}-{braid.carried().map(thing => thing.name).join("-")}"
}

// Returns none unless the text is a whole braid that could have been played.
pub fn decode(text: Str) -> Braid? {
  claim if result is some(opened) { spells(text, opened) and opened.crossings.size == 15 }
  claim every sent: Braid {
    if sent.is_done() and spells(text, sent) { result is not none }
  }

  (first, some(rest)) = text.cut('-') else return none
  if Weekday.from_name(first) is not none { return decode_day(1, text) }
  week = try WeekNumber.of(try first.to_int())

  // A braid has just one link, so "1", "07" and "+7" are all refused.
  if week == 1 or first != "{week}" { return none }
  decode_day(week, rest)
}

fn decode_day(week: WeekNumber, text: Str) -> Braid? {
  claim if result is some(opened) {
    spells_day(text, opened) and opened.morning.week == week and opened.crossings.size == 15
  }

  claim every sent: Braid {
    if sent.is_done() and sent.morning.week == week and spells_day(text, sent) {
      result is not none
    }
  }

  (day, some(names)) = text.cut('-') else return none
  var carried = List<Thing>()
  for name in names.split('-') { carried.push(try Thing.from_name(name)) }
  proof cut_is(text, '-')
  proof parts_join(day, '-', names)
  prove carried.size == names.parts('-').size
  prove every i in 0..carried.size { names.parts('-')[i] == carried[i].name }
  morning = Morning(week, try Weekday.from_name(day))
  prove every sent: Braid {
    if spells_day(text, sent) {
      sent.morning.day == morning.day and cargo(sent.crossings) == carried
    }
  }

  braid = try Braid.replay(morning, carried)
  if braid.is_done() { braid } else { none }
}

proof fn names_split_again(names: [Str]) {
  require every name in names { not name.has('-') }
  claim if names.size > 0 { names.join("-").parts('-').size == names.size }
  claim every i in 0..names.size { names.join("-").parts('-')[i] == names[i] }

  if names.size > 1 { names_split_again(names[..names.size - 1]) }
}

// A link always opens, on the morning and the crossings that it was made from.
pub proof fn opens_the_same_braid(braid: Braid) {
  require braid.is_done()
  claim if encode(braid) returns text and decode(text) returns found { found is not none }
  claim if decode(encode(braid)) is some(opened) {
    opened.morning == braid.morning and opened.carried() == braid.carried()
  }

  prove if encode(braid) returns text { spells(text, braid) }
}

expect decode("monday" + "-goose".repeat(15)) is not none
expect decode("monday" + "-goose".repeat(each(14, 16))) is none
expect decode(each("sunday", "tuesday", "") + "-goose".repeat(15)) is none
