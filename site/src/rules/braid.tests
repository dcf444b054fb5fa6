import ../helpers/braids { monday, replayed }
import ./mornings { all_mornings }

fn order(braid: Braid) -> List<Tale> { [braid.left.tale, braid.middle.tale, braid.right.tale] }

test "the ladder rescues the Moon, and leaves the farmer stuck" {
  var braid = Braid(monday)
  expect braid.cross(:ladder)
  expect order(braid) == [:moon, :farm, :sea]
  expect braid.strand(:moon).lines.has(Line { crossing: 1, event: :mends(:pine, :ladder) })
  expect braid.strand(:farm).troubles.first() == :hayloft
}

test "the right strand crosses too, but the middle one can't" {
  var braid = Braid(monday)
  expect not braid.cross(:owl)
  expect braid.cross(:whale)
  expect order(braid) == [:farm, :sea, :moon]
}

test "only the same side twice running is a twist" {
  braid = replayed(monday, [:goose, :owl, :sheep, :whale, :cat])
  expect braid.crossings.map(crossing => crossing.side) == [:left, :left, :left, :right, :left]
  expect braid.twists() == 2
  expect braid.would_twist(:left) and not braid.would_twist(:right)
}

expect Braid.replay(monday, [:ladder, :goose]) is none
expect Braid.replay(monday, List.filled(15, Thing.goose)) is not none
expect Braid.replay(monday, List.filled(16, Thing.goose)) is none

test "every morning opens with one trouble in each tale" {
  for braid in all_mornings.map(Braid.new) {
    expect Tale.all.all(tale => braid.strand(tale).lines.size == 1)
  }
}

test "both outer strands always have something to carry" (morning: Morning, picks: [u8; 15]) {
  var braid = Braid(morning)
  for pick in picks {
    expect not braid.left.things.is_empty() and not braid.right.things.is_empty()
    choices = braid.left.things + braid.right.things
    expect braid.cross(choices[Int(pick) % choices.size])
  }

  expect braid.is_done()
}
