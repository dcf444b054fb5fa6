// A listener who hears only one tale's sentences, and objects to any that doesn't follow.
import ../rules/braid { Braid }
import ../rules/cast { Tale, Thing }
import ../rules/troubles { Trouble }
import ./plights { onset, plight }

type Journey { thing: Thing, from: Tale, to: Tale }

type Listener {
  tale: Tale,
  present: List<Thing>,
  // The troubles that are waiting to be mended, with the newest last.
  waiting: List<Trouble> = [],
  journeys: List<Journey> = [],
  // A snag has just been mended, so the trouble that it interrupted has to be taken up again.
  needs_reminder: Bool = false,
}

// The sentences make sense alone, and leave a listener knowing just what happened in the tale.
pub fn expect_told_truly(braid: Braid, tale: Tale, sentences: [Text]) {
  var listener = Listener { tale, present: things_named(sentences[0]) }
  for words in sentences[1..] { listener.hear(words) }

  expect not listener.needs_reminder
  expect listener.present == braid.strand(tale).things
  expect listener.waiting.last() == braid.strand(tale).troubles.first()
  expect listener.journeys
    == braid.crossings
      .map(crossing => Journey { thing: crossing.thing, from: crossing.over, to: crossing.under })
      .filter(journey => journey.from == tale or journey.to == tale)
}

fn Listener.hear(edit self, words: Str) {
  elsewhere = Tale.all.filter(other => other != @tale)
  if @needs_reminder and @waiting.last() is some(trouble) {
    expect words == "But {plight(trouble).who} was still {plight(trouble).state}."
    expect things_named(words).is_empty()
    @needs_reminder = false
  } else if Trouble.all.first_where(other => onset(other) == words) is some(trouble) {
    // A snag blames a thing, which has to be the one that has just left.
    if trouble.cause is some(cause) {
      expect @journeys.last()?.thing == cause and not @present.has(cause)
    }

    @waiting.push(trouble)
  } else if elsewhere.first_where(other => is_flying_visit(words, other)) is some(from) {
    // The thing has gone by the end of the sentence, so it's never there to help.
    thing = only_thing_named(words)
    to = elsewhere.first_where(other => is_departure(words, other)) else panic("it never left")
    expect not @present.has(thing)
    expect words.contains(if to == from { " back to " } else { " on to " })
    @journeys.push(Journey { thing, from, to: @tale })
    @journeys.push(Journey { thing, from: @tale, to })
  } else if elsewhere.first_where(other => is_departure(words, other)) is some(to) {
    thing = only_thing_named(words)
    expect @present.has(thing)
    @present.retain(other => other != thing)
    @journeys.push(Journey { thing, from: @tale, to })
  } else if elsewhere.first_where(other => is_arrival(words, other)) is some(from) {
    thing = only_thing_named(words)
    expect not @present.has(thing)
    expect words.starts_with("Home came") == (thing.home == @tale)
    @present.push(thing)
    @journeys.push(Journey { thing, from, to: @tale })
  } else {
    trouble = @waiting.pop() else panic("a rescue from nothing")
    expect @present.last_where(thing => thing.has(trouble.need)) == only_thing_named(words)
    @needs_reminder = not @waiting.is_empty()
  }
}

fn is_flying_visit(words: Str, from: Tale) -> Bool {
  words.contains(" looked in from {from.place},")
}

fn is_departure(words: Str, to: Tale) -> Bool { words.contains(" to {to.place}.") }

fn is_arrival(words: Str, from: Tale) -> Bool {
  words.contains("from {from.place}") or words.contains("about {from.place}")
}

fn things_named(words: Str) -> List<Thing> {
  Thing.all.filter(thing => words.contains(" {thing.noun}"))
}

fn only_thing_named(words: Str) -> Thing {
  [thing] = things_named(words) else panic("a journey or a rescue names one thing")
  thing
}
