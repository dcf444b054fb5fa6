import ../helpers/braids { monday, played, replayed }
import ./mornings { Morning }

expect outlook(Braid(monday), :ladder)
  == Outlook { thing: :ladder, to: :moon, troubles_mended: 1, snag: :hayloft }

expect outlook(Braid(monday), :owl) is none

test "a snag isn't warned of if a visitor can stand in" {
  braid = replayed(monday, [:sheep, :lighthouse])
  expect outlook(braid, :ladder)
    == Outlook { thing: :ladder, to: :sea, troubles_mended: 0, snag: none }
}

test "a preview agrees with what's then told" (morning: Morning, picks: [u8; 14], length: u8) {
  braid = played(morning, picks[..length % 15])
  for thing in braid.left.things + braid.right.things {
    var after = copy braid
    expect after.cross(thing)
    (from, to) = (after.middle.tale, braid.middle.tale)
    there = after.strand(to).lines[braid.middle.lines.size..]
    behind = after.middle.lines[braid.strand(from).lines.size..]
    expect outlook(braid, thing) == Outlook {
      thing,
      to,
      troubles_mended: there.count(line => line.event is :mends(_, _)),
      snag: if behind.last()?.event is some(:begins(snag)) { snag } else { none },
    }
  }
}
