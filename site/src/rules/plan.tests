import ../helpers { picked, played, well_played }
import ./mornings { Morning }

test "every morning can end happily with no twists" {
  set_time_limit(120s)
  morning = each(Morning.all)
  played = Braid.replay(morning, finish(Braid(morning)).carried()) else panic("refused")
  expect played.is_done() and played.happy_endings() == 3 and played.twists() == 0
}

test "she twists the braid when that's the way to save a tale" {
  dawdled = Braid.replay(:monday, [:goose; 6]) else panic("refused")
  expect search(dawdled, may_twist: false).happy_endings() < 3
  expect finish(dawdled).happy_endings() == 3
}

test "a plan has a next step only for a braid that has kept to it" {
  plan = Braid.replay(:monday, [:ladder, :whale]) else panic("refused")
  expect next_step(plan, Braid(:monday)) == :ladder
  expect next_step(plan, Braid(:tuesday)) is none
  expect next_step(plan, Braid.replay(:monday, [:goose]) else panic("refused")) is none
  expect next_step(plan, plan) is none
}

test "following a plan from any braid wins what it promised" (morning: Morning, picks: [u8; 12]) {
  var braid = played(morning, picks)
  plan = finish(braid)
  while next_step(plan, braid) is some(thing) { expect braid.cross(thing) }
  expect braid.is_done() and braid.happy_endings() == plan.happy_endings()
}

fn choices(braid: Braid) -> List<Thing> { braid.left.things + braid.right.things }

fn crossed(braid: Braid, thing: Thing) -> Braid {
  var next = copy braid
  expect next.cross(thing)
  next
}

// Tries every way of finishing the real braid, so it's only quick enough near the bell.
fn best_by_trying_all(braid: Braid) -> Int {
  if braid.is_done() { return prize_for(braid) }
  choices(braid).map(thing => best_by_trying_all(crossed(braid, thing))).max() else panic("stuck")
}

fn promised(braid: Braid) -> Int { hint_for(braid)?.prize else prize_for(braid) }

// Narrows the choices down as README.md says, where `worth` is the best prize left in a braid.
fn expect_exact_hint(braid: Braid, worth: fn(Braid) -> Int) {
  hint = hint_for(braid) else panic("an unfinished braid has a hint")
  prizes = Map.of(choices(braid), thing => (thing, worth(crossed(braid, thing))))
  expect hint.prize == prizes.values().max()

  var fit = choices(braid).filter(thing => prizes.get(thing) == hint.prize)
  neat = fit.filter(thing => crossed(braid, thing).twists() == braid.twists())
  if not neat.is_empty() { fit = neat }
  mending = fit.filter(thing => {
    told = crossed(braid, thing).strand(braid.middle.tale).lines[braid.middle.lines.size..]
    told.any(line => line.event is :mends(_, _))
  })

  if not mending.is_empty() { fit = mending }
  expect fit.has(hint.thing)
}

// Random games seldom have a prize left in them, so these are well played until they stray.
fn strayed(morning: Morning, length: Int, picks: [u8]) -> Braid {
  carried = well_played(morning).carried()[..length - picks.size]
  var braid = Braid.replay(morning, carried) else panic("refused")
  for pick in picks { expect braid.cross(picked(braid, pick)) }
  braid
}

test "near the bell, a hint agrees with trying every way to finish" (
  morning: Morning,
  picks: [u8; 6],
  strays: u8,
  crossings_left: u8,
) {
  set_time_limit(120s)
  braid = strayed(morning, 14 - crossings_left % 4, picks[..strays % 7])
  expect_exact_hint(braid, best_by_trying_all)
}

test "earlier, it promises the best that she would promise after any crossing" (
  morning: Morning,
  picks: [u8; 3],
  length: u8,
) {
  set_time_limit(5m)
  expect_exact_hint(strayed(morning, 3 + length % 8, picks), promised)
}
