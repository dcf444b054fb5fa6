// Turns a strand's events into what Grandmother says.
import ../rules/agenda { has_departed }
import ../rules/cast { Tale, Thing }
import ../rules/story { Event, Line, is_open, open_troubles }
import ../rules/strand { Strand }
import ../rules/troubles { Trouble }
import ./journeys { arrival, departure }
import ./plights { onset, plight }
import ./rescues { rescue }

pub type Mood = plain | trouble | relief

// A remark that begins a trouble has a picture, of all the troubles that the tale has just then.
pub data Remark {
  mood: Mood,
  words: Text,
  picture: List<Trouble>? = none,
  // What it tells of. This is none for an opening, and for a flying visit, which tells of two.
  event: Event? = none,
}

// All that's told of one tale at one crossing.
pub data Passage {
  key crossing: Int,
  remarks: List<Remark>,
  // What came or went, which is none in the opening.
  thing: Thing? = none,
}

pub fn Passage.pictures(self) -> List<List<Trouble>> { @remarks.filter_map(said => said.picture) }

// Whether these are the words for the event, and so name its own thing, trouble and helper.
spec fn tells(words: Str, tale: Tale, event: Event, earlier: [Line]) -> Bool {
  opaque
  match event {
    :arrives(thing, from) => words == arrival(thing, from, tale, has_departed(earlier, thing))
    :departs(thing, to) => words == departure(thing, to, has_departed(earlier, thing))
    :begins(trouble) => words == onset(trouble)
    :resumes(trouble) => words == reminder(trouble)
    :mends(trouble, helper) => rescue(trouble, helper) == words
  }
}

// Whether there's a picture just if the event begins a trouble, and it has just those that are then
// open. Nothing that's told later comes into it.
spec fn shows(picture: List<Trouble>?, event: Event, earlier: [Line]) -> Bool {
  opaque
  :begins(begun) = event else return picture is none
  picture is some(troubles) and every trouble: Trouble {
    troubles.has(trouble) == (trouble == begun or is_open(earlier, trouble))
  }
}

spec fn is_remark_on(said: Remark, tale: Tale, event: Event, earlier: [Line]) -> Bool {
  said.event == event
    and tells(said.words, tale, event, earlier)
    and shows(said.picture, event, earlier)
}

spec fn is_opening(said: Remark, tale: Tale) -> Bool {
  said.event is none and said.words == opening(tale) and said.picture is none
}

// Whether the opening comes first, then each event has one remark, in order, and nothing else is
// said.
spec fn narrates(remarks: [Remark], tale: Tale, lines: [Line]) -> Bool {
  remarks.size == lines.size + 1 and is_opening(remarks[0], tale) and every i in 0..lines.size {
    is_remark_on(remarks[i + 1], tale, lines[i].event, lines[..i])
  }
}

spec fn all_remarks(told: [Passage]) -> [Remark] { told.flat_map(passage => passage.remarks) }

// Gives the tale so far, from its opening. Crossings that passed it by are left out.
pub fn passages(strand: Strand) -> List<Passage> {
  claim narrates(all_remarks(result), strand.tale, strand.lines)

  var told: List<Passage> = [
    Passage { crossing: 0, remarks: [Remark { mood: :plain, words: opening(strand.tale) }] },
  ]
  for i, line in strand.lines {
    invariant told.size > 0 and narrates(all_remarks(told), strand.tale, strand.lines[..i])

    if told[told.size - 1].crossing != line.crossing {
      told.push(Passage { crossing: line.crossing, remarks: [] })
    }

    edit passage = told[told.size - 1]
    passage.remarks.push(remark(strand.tale, line.event, strand.lines[..i]))
    if line.event is :arrives(thing, _) | :departs(thing, _) { passage.thing = thing }
  }

  told
}

fn remark(tale: Tale, event: Event, earlier: [Line]) -> Remark {
  proved require if event is :mends(trouble, helper) { helper.has(trouble.need) }
  claim never panics
  claim is_remark_on(result, tale, event, earlier)

  match event {
    :arrives(thing, from) => Remark {
      mood: :plain,
      words: arrival(thing, from, tale, has_left(thing, earlier)),
      event,
    }
    :departs(thing, to) => Remark {
      mood: :plain,
      words: departure(thing, to, has_left(thing, earlier)),
      event,
    }
    :begins(trouble) => Remark {
      mood: :trouble,
      words: onset(trouble),
      picture: open_troubles(earlier) + [trouble],
      event,
    }
    :resumes(trouble) => Remark { mood: :trouble, words: reminder(trouble), event }
    :mends(trouble, helper) => Remark {
      mood: :relief,
      words: rescue(trouble, helper) else panic("a helper lacks the quality"),
      event,
    }
  }
}

fn reminder(trouble: Trouble) -> Text {
  "But {plight(trouble).who} was still {plight(trouble).state}."
}

fn has_left(thing: Thing, lines: [Line]) -> Bool {
  lines.any(line => line.event is :departs(other, _) and other == thing)
}

// What Grandmother says of the tale as she ties the ribbon.
pub fn ending(strand: Strand) -> Text {
  claim (result == happy_ending(strand.tale)) == strand.is_happy()

  trouble = strand.troubles.first() else return happy_ending(strand.tale)
  left = plight(trouble)
  "And when the school bell rang, {left.who} was still {left.state}. The rest will have to keep, my dear."
}

table opening(tale: Tale) -> Str {
  :farm => "Once, Farmer Odo set his heart on growing the biggest turnip at the Fair. He had a ladder, a goose, a sheep and a honeypot, and no luck at all."
  :moon => "Once, the Moon leaned out too far and fell onto Midnight Hill. A little star, an owl, a rain cloud and a fiddling cat came to see how she would get home."
  :sea  => "Once, Captain Pia set sail with a birthday parcel for the Farthest Island. She took a whale, a kettle and an octopus, and a lighthouse, just in case."
}

table happy_ending(tale: Tale) -> Str {
  :farm => "So the turnip grew too big to take to the Fair, and they held the Fair on top of it instead. Farmer Odo wears the blue ribbon to this day."
  :moon => "So the Moon, with nothing left to weigh on her, rose off the hill like a soap bubble. Look out tonight, and you will see that she got home."
  :sea  => "So Captain Pia reached the Farthest Island just as the candles were lit. And what was in the parcel? Three ribbons, my dear. You are wearing them."
}
