import ../helpers/braids { friday, monday, played, replayed, well_played }
import ./braid { Braid }
import ./mornings { Morning, all_mornings }
import ./position { position_of }
import ./week { prize_for }

test "a thing with two of a tale's needs counts once, and one that it has doesn't count" {
  // The sea wants the cloud twice, and has the octopus. The Moon's six needs come in three pairs.
  start = position_of(Braid(friday))
  expect [shortfall(start.left), shortfall(start.middle), shortfall(start.right)] == [4, 3, 4]
}

test "fourteen goose crossings put every heart out of reach" {
  dawdled = position_of(replayed(monday, [:goose; 14]))
  expect is_out_of_reach(dawdled, 1) and not is_out_of_reach(dawdled, 0)
}

fn expect_never_written_off(whole: Braid) {
  var position = position_of(Braid(whole.morning))
  for thing in whole.carried() {
    expect not is_out_of_reach(position, prize_for(whole))
    position = position.after(thing)
  }
}

test "a prize that's won was never out of reach" (morning: Morning, picks: [u8; 15]) {
  expect_never_written_off(played(morning, picks))
}

test "a gold star that's won was never out of reach" {
  expect_never_written_off(well_played(each(all_mornings)))
}
