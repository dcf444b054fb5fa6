import ../helpers { played }
import ./mornings { Morning }

test "every morning can end happily with no twists" {
  set_time_limit(120s)
  morning = each(Morning.all)
  played = Braid.replay(morning, finish(Braid(morning)).carried()) else panic("refused")
  expect played.is_done() and played.happy_endings() == 3 and played.twists() == 0
}

test "she twists the braid when that's the way to save a tale" {
  dawdled = Braid.replay(:monday, [:goose; 6]) else panic("refused")
  expect search(dawdled, may_twist: false).happy_endings() < 3
  expect finish(dawdled).happy_endings() == 3
}

test "a plan has a next step only for a braid that has kept to it" {
  plan = Braid.replay(:monday, [:ladder, :whale]) else panic("refused")
  expect next_step(plan, Braid(:monday)) == :ladder
  expect next_step(plan, Braid(:tuesday)) is none
  expect next_step(plan, Braid.replay(:monday, [:goose]) else panic("refused")) is none
  expect next_step(plan, plan) is none
}

test "following a plan from any braid wins what it promised" (morning: Morning, picks: [u8; 12]) {
  var braid = played(morning, picks)
  plan = finish(braid)
  while next_step(plan, braid) is some(thing) { expect braid.cross(thing) }
  expect braid.is_done() and braid.happy_endings() == plan.happy_endings()
}
