import ../helpers/braids { monday, picked, played, replayed, well_played }
import ./mornings { Morning, all_mornings }

fn finish(braid: Braid) -> Braid {
  var finished = copy braid
  while hint_for(finished) is some(hint) { expect finished.cross(hint.thing) }
  finished
}

test "every morning can end happily with no twists" {
  set_time_limit(120s)
  finished = finish(Braid(each(all_mornings)))
  expect finished.is_done() and finished.happy_endings() == 3 and finished.twists() == 0
}

test "she twists the braid when that's the way to save a tale" {
  var dawdled = replayed(monday, [:goose; 6])
  expect finish(dawdled).happy_endings() == 3 and finish(dawdled).twists() > dawdled.twists()
}

test "following her hints from any braid wins what she promised" (
  morning: Morning,
  picks: [u8; 12],
) {
  braid = played(morning, picks)
  expect finish(braid).is_done() and prize_for(finish(braid)) == hint_for(braid)?.prize
}

fn choices(braid: Braid) -> List<Thing> { braid.left.things + braid.right.things }

fn crossed(braid: Braid, thing: Thing) -> Braid {
  var next = copy braid
  expect next.cross(thing)
  next
}

// Tries every way of finishing the real braid, so it's only quick enough near the bell.
fn best_by_trying_all(braid: Braid) -> Int {
  if braid.is_done() { return prize_for(braid) }
  choices(braid).map(thing => best_by_trying_all(crossed(braid, thing))).max() else panic("stuck")
}

fn promised(braid: Braid) -> Int { hint_for(braid)?.prize else prize_for(braid) }

// Narrows the choices down as README.md says, where `worth` is the best prize left in a braid.
fn expect_exact_hint(braid: Braid, worth: fn(Braid) -> Int) {
  hint = hint_for(braid) else panic("an unfinished braid has a hint")
  prizes = Map.of(choices(braid), thing => (thing, worth(crossed(braid, thing))))
  expect hint.prize == prizes.values().max()

  var fit = choices(braid).filter(thing => prizes.get(thing) == hint.prize)
  neat = fit.filter(thing => crossed(braid, thing).twists() == braid.twists())
  if not neat.is_empty() { fit = neat }
  mending = fit.filter(thing => {
    told = crossed(braid, thing).strand(braid.middle.tale).lines[braid.middle.lines.size..]
    told.any(line => line.event is :mends(_, _))
  })

  if not mending.is_empty() { fit = mending }
  expect fit.has(hint.thing)
}

// Random games seldom have a prize left in them, so these are well played until they stray.
fn strayed(morning: Morning, length: Int, picks: [u8]) -> Braid {
  carried = well_played(morning).carried()[..length - picks.size]
  var braid = replayed(morning, carried)
  for pick in picks { expect braid.cross(picked(braid, pick)) }
  braid
}

test "near the bell, a hint agrees with trying every way to finish" (
  morning: Morning,
  picks: [u8; 6],
  strays: u8,
  crossings_left: u8,
) {
  set_time_limit(120s)
  braid = strayed(morning, 14 - crossings_left % 4, picks[..strays % 7])
  expect_exact_hint(braid, best_by_trying_all)
}

test "early in a braid, a hint promises the best that one would after any next crossing" (
  morning: Morning,
  picks: [u8; 3],
  length: u8,
) {
  set_time_limit(5m)
  expect_exact_hint(strayed(morning, 3 + length % 8, picks), promised)
}
