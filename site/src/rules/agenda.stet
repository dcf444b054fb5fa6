// Which troubles a tale has to meet, and in what order. These spec functions work that out from
// just the morning's plot and what has been told.
import ./cast { Tale, Thing }
import ./story { Event, Line }
import ./troubles { Trouble }

// The troubles that the tale sets out with.
pub spec fn chapters(tale: Tale, plot: [Trouble]) -> [Trouble] {
  plot.filter(trouble => trouble.tale == tale and trouble.cause is none)
}

pub spec fn has_departed(lines: [Line], thing: Thing) -> Bool {
  lines.any(line => line.event is :departs(other, _) and other == thing)
}

// The snag that the thing would cause by leaving now, which it does only the first time.
pub spec fn snag_ahead(tale: Tale, plot: [Trouble], lines: [Line], thing: Thing) -> Trouble? {
  if has_departed(lines, thing) { return none }
  plot.first_where(trouble => trouble.tale == tale and trouble.cause == thing)
}

// The troubles that are left to mend. A snag goes ahead of all the others.
pub spec fn agenda(tale: Tale, plot: [Trouble], lines: [Line]) -> [Trouble] {
  line = lines.last() else return chapters(tale, plot)
  earlier = lines[..lines.size - 1]
  left = agenda(tale, plot, earlier)
  match line.event {
    :departs(thing, _) if snag_ahead(tale, plot, earlier, thing) is some(snag) => [snag] + left
    :mends(trouble, _) => left.filter(other => other != trouble)
    else => left
  }
}

// Whether each trouble was first on the agenda whenever it was told of.
pub spec fn is_in_order(tale: Tale, plot: [Trouble], lines: [Line]) -> Bool {
  line = lines.last() else return true
  earlier = lines[..lines.size - 1]
  is_in_order(tale, plot, earlier) and match line.event {
    :begins(trouble) | :resumes(trouble) | :mends(trouble, _) =>
      agenda(tale, plot, earlier).first() == trouble
    else => true
  }
}

// The troubles that are left once the things have mended all that they can, in order.
pub spec fn unmended(troubles: [Trouble], things: [Thing]) -> [Trouble] {
  decreases troubles.size

  trouble = troubles.first() else return troubles
  if not things.any(thing => thing.has(trouble.need)) { return troubles }
  unmended(troubles.filter(other => other != trouble), things)
}
