import ../helpers/braids { played }
import ./cast { Tale }

test "every finished braid's link opens, with the same three tales" (
  morning: Morning,
  picks: [u8; 15],
) {
  braid = played(morning, picks)
  opened = decode(encode(braid)) else panic("refused")
  expect opened.morning == morning and opened.crossings == braid.crossings
  for tale in Tale.all { expect opened.strand(tale).lines == braid.strand(tale).lines }
}

// A link to fifteen crossings of the goose, which can be made on any morning that has the farm on
// the outside.
fn goose_link(start: Str) -> Text { start + "-goose".repeat(15) }

test "only 2 to 40, written plainly, can stand as a link's week" {
  for week in 2..=40 {
    day = Weekday.all.first_where(day => Morning(week, day).middle() != :farm) else panic("none")
    expect decode(goose_link("{week}-{day.name}"))?.morning == Morning(week, day)
    for number in [
      "0{week}",
      "+{week}",
      " {week}",
      "{week} ",
      "-{week}",
      "{week}.0",
      "{week}-{week}",
    ] {
      expect decode(goose_link("{number}-{day.name}")) is none
    }
  }

  for number in ["", "0", "1", "41", "99999999999999999999999"] {
    expect Weekday.all.all(day => decode(goose_link("{number}-{day.name}")) is none)
  }
}
