import ../helpers/braids { monday, played, replayed, well_played }
import ./mornings { Morning, all_mornings }
import ./week { prize_for }

fn expect_in_step(whole: Braid) {
  var braid = Braid(whole.morning)
  var position = position_of(braid)
  for thing in whole.carried() {
    expect Thing.all.all(other => position.can_carry(other) != braid.middle.things.has(other))
    expect braid.cross(thing)
    position = position.after(thing)
    expect position == position_of(braid)
  }

  expect not Thing.all.any(thing => position.can_carry(thing))
  expect position.prize() == prize_for(braid)
}

test "a position keeps in step with its braid" (morning: Morning, picks: [u8; 15]) {
  expect_in_step(played(morning, picks))
}

test "a position keeps in step with a braid that wins the gold star" {
  expect_in_step(well_played(each(all_mornings)))
}

test "the order in which things arrived makes no difference to a position" {
  one = replayed(monday, [:goose, :goose, :goose, :goose])
  other = Braid(monday)
  expect one.strand(:farm).things != other.strand(:farm).things
  expect standing_of(one.strand(:farm)) == standing_of(other.strand(:farm))
}
