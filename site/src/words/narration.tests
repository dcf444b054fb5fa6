import ../helpers { played }
import ../rules/braid { Braid }
import ../rules/mornings { Morning }

fn words_of(passage: Passage) -> List<Text> { passage.remarks.map(said => said.words) }

fn things_named(words: Str) -> List<Thing> {
  Thing.all.filter(thing => words.contains(" {thing.noun}"))
}

test "a tale is told only at the crossings that touch it" {
  braid = Braid.replay(:monday, [:ladder, :lighthouse, :cloud]) else panic("refused")
  expect passages(braid.strand(:farm)).map(passage => passage.crossing) == [0, 1, 2]
  expect passages(braid.strand(:moon)).map(passage => passage.crossing) == [0, 1, 3]
  expect words_of(passages(braid.strand(:farm))[2]) == [
    "Then the lighthouse came stumping in from the sea, and warned everyone away from the cabbages.",
    rescue(:hayloft, :lighthouse) else "",
    "But the turnip was still dry as a biscuit.",
  ]
}

test "a second visit isn't told as if it were the first" {
  braid = Braid.replay(:monday, [:goose, :goose, :goose]) else panic("refused")
  expect passages(braid.strand(:farm))[1..].flat_map(words_of) == [
    "The goose took offence at nothing at all, and went flapping off to Midnight Hill.",
    "Home came the goose, full of tales about Midnight Hill.",
    "Off went the goose once more, flapping away to Midnight Hill.",
  ]
  expect words_of(passages(braid.strand(:moon))[3])
    == ["And who should turn up again but the goose, from the farm."]
}

test "an ending says what was left unmended" {
  expect ending(Strand(:sea, [:gust, :storm])).contains("the map was still loose in the sky")
  expect ending(Strand(:sea, [:drought])).starts_with("So Captain Pia reached")
}

// This reader knows only the words. A name in the opening or on a journey adds that thing to the
// tale, or takes it away if it was there.
test "a reader of one strand can tell who is in it" (morning: Morning, picks: [u8; 15]) {
  braid = played(morning, picks)
  for tale in Tale.all {
    told = passages(braid.strand(tale)).flat_map(words_of)
    var present = Set.of(things_named(told[0]))
    for words in told[1..] {
      if Tale.all.any(other => other != tale and words.contains(" to {other.place}.")) {
        [thing] = things_named(words) else panic("a departure names one thing")
        expect present.swap_remove(thing)
      } else if Tale.all.any(
        other => words.contains("from {other.place}") or words.contains("about {other.place}")
      ) {
        [thing] = things_named(words) else panic("an arrival names one thing")
        expect present.add(thing)
      }
    }

    expect present == Set.of(braid.strand(tale).things)
  }
}
