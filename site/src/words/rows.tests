import ../helpers/braids { monday, played, replayed, well_played }
import ../rules/braid { Braid }
import ../rules/cast { Tale, Thing }
import ../rules/mornings { Morning, all_mornings }
import ./listener { expect_told_truly }
import ./narration { passages }

fn words_of(row: Row) -> List<Text> { row.passage.remarks.map(said => said.words) }

fn on_monday(carried: [Thing], tale: Tale) -> List<Row> {
  braid = replayed(monday, carried)
  rows_of(passages(braid.strand(tale)))
}

test "each thing keeps its own way of going" {
  expect flying_visit(:goose, :farm, :sea)
    == "The goose looked in from the farm, and went flapping on to the sea."
  expect flying_visit(:cat, :moon, :moon)
    == "The fiddling cat looked in from Midnight Hill, and went dancing back to Midnight Hill."
}

test "a visitor that mends a trouble arrives, helps and leaves, in that order" {
  rows = on_monday([:ladder, :ladder], :moon)
  expect rows.map(row => row.crossings()) == [[0], [1], [2]]
  expect rows[1..].flat_map(words_of) == [
    "Then the ladder came striding in from the farm, with hay still stuck in its rungs.",
    "The ladder stood on tiptoe against the pine, and it was exactly long enough. Down came the Moon, bump, bump, bump, a rung at a time.",
    "The Moon had never sat on wet grass before. She sneezed, she shivered, and she turned quite blue, which does not happen often.",
    "The ladder grew tired of being stood on, and went striding off to the farm.",
  ]
}

test "a thing that comes home to mend its own snag keeps two rows, until it has nothing to mend" {
  expect on_monday([:ladder; 5], :farm).map(row => row.crossings()) == [[0], [1], [2], [3], [4, 5]]
  expect on_monday([:ladder; 5], :moon).map(row => row.crossings()) == [[0], [1], [2], [3, 4], [5]]
}

test "a thing that stays after a flying visit comes and goes as one that has been before" {
  expect on_monday([:goose, :goose, :goose, :owl, :sheep, :goose], :moon)
      .filter(row => row.passage.thing == :goose)
      .flat_map(words_of)
    == [
      "The goose looked in from the farm, and went flapping back to the farm.",
      "And who should turn up again but the goose, from the farm.",
      "Off went the goose once more, flapping away to the farm.",
    ]
}

fn expect_rows_told_truly(braid: Braid) {
  for tale in Tale.all {
    expect_told_truly(braid, tale, rows_of(passages(braid.strand(tale))).flat_map(words_of))
  }
}

test "a reader of one strand's rows can tell who came, went and helped" (
  morning: Morning,
  picks: [u8; 15],
) {
  expect_rows_told_truly(played(morning, picks))
}

// A good player often borrows a thing for one rescue, and sends it straight on.
test "a reader of a happy tale's rows can tell who came, went and helped" {
  expect_rows_told_truly(well_played(each(all_mornings)))
}

test "a reader of the rows can follow any thing that goes to and fro all morning" {
  morning = each(all_mornings)
  for thing in Thing.all.filter(thing => thing.home != morning.middle()) {
    expect_rows_told_truly(replayed(morning, [thing; 15]))
  }
}
