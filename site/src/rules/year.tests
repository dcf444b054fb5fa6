import ../helpers/braids { played }
import ./mornings { all_mornings }

test "a morning's braid and prize are kept in its own week, and come back from that week's text" (
  morning: Morning,
  picks: [u8; 15],
) {
  braid = played(morning, picks)
  var year = Year()
  expect year.keep(braid, Braid(morning))
  year.take_in(morning.week, json.encode(year.save(morning.week).in_tab))
  expect year.braid(morning).crossings == braid.crossings
  expect year.best(morning) == prize_for(braid)
  expect all_mornings.filter(other => not year.braid(other).crossings.is_empty()) == [morning]
}
