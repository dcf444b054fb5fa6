import ../helpers/braids { monday, played, replayed, well_played }
import ../rules/braid { Braid }
import ../rules/mornings { Morning, all_mornings }
import ./listener { expect_told_truly }

fn words_of(passage: Passage) -> List<Text> { passage.remarks.map(said => said.words) }

fn expect_all_told_truly(braid: Braid) {
  for tale in Tale.all {
    expect_told_truly(braid, tale, passages(braid.strand(tale)).flat_map(words_of))
  }
}

test "a tale is told only at the crossings that touch it" {
  braid = replayed(monday, [:ladder, :lighthouse, :cloud])
  expect passages(braid.strand(:farm)).map(passage => passage.crossing) == [0, 1, 2]
  expect passages(braid.strand(:moon)).map(passage => passage.crossing) == [0, 1, 3]
  expect words_of(passages(braid.strand(:farm))[2]) == [
    "Then the lighthouse came stumping in from the sea, and warned everyone away from the cabbages.",
    rescue(:hayloft, :lighthouse) else "",
    "But the turnip was still dry as a biscuit.",
  ]
}

test "a second visit isn't told as if it were the first" {
  braid = replayed(monday, [:goose, :goose, :goose])
  expect passages(braid.strand(:farm))[1..].flat_map(words_of) == [
    "The goose took offence at nothing at all, and went flapping off to Midnight Hill.",
    "Home came the goose, full of tales about Midnight Hill.",
    "Off went the goose once more, flapping away to Midnight Hill.",
  ]
  expect words_of(passages(braid.strand(:moon))[3])
    == ["And who should turn up again but the goose, from the farm."]
}

test "an ending says what was left unmended" {
  expect ending(Strand(:sea, [:gust, :storm])).contains("the map was still loose in the sky")
  expect ending(Strand(:sea, [:drought])).starts_with("So Captain Pia reached")
}

test "an ending names no thing, since any of them may be elsewhere" {
  trouble = each(Trouble.all)
  var strand = Strand(trouble.tale, [trouble])
  if trouble.cause is some(thing) {
    strand.give(thing, if thing.home == :sea { :farm } else { :sea }, 1)
  }

  words = "{ending(strand)} {ending(Strand(trouble.tale, []))}"
  expect not Thing.all.any(thing => words.contains(" {thing.noun}"))
}

test "a reader of one strand can tell who came, went and helped" (
  morning: Morning,
  picks: [u8; 15],
) {
  expect_all_told_truly(played(morning, picks))
}

// Random games seldom get as far as a tale's last troubles.
test "a reader of a tale that ends happily can tell who came, went and helped" {
  braid = well_played(each(all_mornings))
  expect braid.happy_endings() == 3
  expect_all_told_truly(braid)
}

test "every journey names its thing and the other tale, and no others" {
  for thing in Thing.all {
    for here in Tale.all {
      for there in Tale.all.filter(other => other != here) {
        for words in [false, true].flat_map(is_again => [
          arrival(thing, there, here, is_again),
          departure(thing, there, is_again),
        ]) {
          expect Thing.all.filter(other => words.contains(" {other.noun}")) == [thing]
          expect Tale.all.filter(other => other != here and words.contains(other.place)) == [there]
        }
      }
    }
  }
}

// A snag's cause can mend it only by coming home, so those two sentences are often heard together.
// No test can tell whether they agree. Each pair has been read, and has to be again if it changes.
test "each homecoming agrees with the rescue that follows it" {
  var told = List<Text>()
  for snag in Trouble.all {
    thing = snag.cause else continue
    away: Tale = if thing.home == :sea { :farm } else { :sea }
    var strand = Strand(snag.tale, [snag])
    strand.give(thing, away, 1)
    strand.receive(thing, away, 2)
    told.push(words_of(passages(strand)[2]).join(" "))
  }

  expect told == [
    "Home came the ladder, full of tales about the sea. The ladder leaned on the barn as though it had never been away, and Farmer Odo climbed down, thanking every rung.",
    "Home came the sheep, full of tales about the sea. The sheep turned round twice and lay down on the turnip, until the frost gave up for the year.",
    "Home came the little star, full of tales about the sea. “You can look now,” said the little star, and shone into every shadow until the Moon could see that there was nothing in them.",
    "Home came the rain cloud, full of tales about the sea. The rain cloud squeezed in under the Moon and eased out the thistles, prickle by prickle. Neither of them ever spoke of it again.",
    "Home came the whale, full of tales about the farm. The whale, who was very sorry, picked up the mast like a toothpick and tapped it into its hole with her chin.",
    "Home came the octopus, full of tales about the farm. The octopus sighed, and undid the knot from eight ends at once. When Captain Pia was the right way up, he labelled all the ropes.",
  ]
}
