// What a crossing would do, found by trying it on a copy of the braid.
import ./braid { Braid }
import ./cast { Tale, Thing }
import ./troubles { Trouble }

pub data Outlook {
  thing: Thing,
  to: Tale,
  troubles_mended: Int,
  // A snag that the tale left behind couldn't mend at once.
  snag: Trouble?,
}

// Returns none if the thing can't be carried now.
pub fn outlook(braid: Braid, thing: Thing) -> Outlook? {
  claim (result is none) == (braid.is_done() or braid.middle.things.has(thing))
  claim if result is some(seen) { seen.thing == thing and seen.to == braid.middle.tale }

  var after = copy braid
  if not after.cross(thing) { return none }

  (from, to) = (after.middle.tale, braid.middle.tale)
  snag = braid.strand(from).snag_for(thing)
  Outlook {
    thing,
    to,
    troubles_mended: braid.middle.troubles.size - after.strand(to).troubles.size,
    snag: if after.middle.troubles.first() == snag { snag } else { none },
  }
}
