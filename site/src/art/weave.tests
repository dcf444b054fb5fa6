import ../helpers/braids { monday, played, replayed }
import ../rules/mornings { Morning }

test "a strand's lanes follow its crossings" {
  braid = replayed(monday, [:ladder, :whale, :owl])
  expect lanes_of(braid, :farm) == [-1, 0, 1, 1]
  expect lanes_of(braid, :moon) == [0, -1, -1, 0]
  expect lanes_of(braid, :sea) == [1, 1, 0, -1]
}

test "a lock ends where the next of its strand begins" {
  braid = replayed(monday, [:ladder, :whale, :owl, :goose])
  [_, first, second] =
    locks(braid).filter(each_lock => each_lock.tale == :farm) else panic("not three")
  expect first.path.ends_with(" 184.0,294")
  expect second.path.contains(" L184.0,294 ")
}

// Where the tale's strand has to pass after the braid's last crossing, going by how its cards lie.
fn knot_of(braid: Braid, tale: Tale) -> Text {
  x = if braid.left.tale == tale { 136 } else if braid.middle.tale == tale { 160 } else { 184 }
  "{x}.0,{204 + 30 * braid.crossings.size} "
}

test "each strand is drawn unbroken, and on top where it crosses over" (
  morning: Morning,
  picks: [u8; 15],
  length: u8,
) {
  braid = played(morning, picks[..15 - length % 15])
  drawn = locks(braid)
  for i, crossing in braid.crossings {
    (before, after) = (played(morning, picks[..i]), played(morning, picks[..i + 1]))
    layers = Tale.all.map(tale => {
      drawn.find_last_where(hair => {
        path = "{hair.path} "
        hair.tale == tale
          and path.contains(knot_of(before, tale))
          and path.contains(knot_of(after, tale))
      }) else panic("a strand has a gap")
    })

    expect layers[Int(crossing.over)] > layers[Int(crossing.under)]
  }
}
