// Which lists of things make a braid. These spec functions work that out from just the morning and
// what was carried, since that's all that a save or a link holds.
import ./cast { Tale, Thing }
import ./mornings { Morning }

// The tale that has the thing once these have been carried. Each is left in the middle one.
pub spec fn whereabouts(morning: Morning, carried: [Thing], thing: Thing) -> Tale {
  opaque
  last = carried.last() else return thing.home
  earlier = carried[..carried.size - 1]
  if last == thing { middle_after(morning, earlier) } else { whereabouts(morning, earlier, thing) }
}

// The strand that carried the last thing is the one that lies in the middle.
pub spec fn middle_after(morning: Morning, carried: [Thing]) -> Tale {
  opaque
  last = carried.last() else return morning.middle()
  whereabouts(morning, carried[..carried.size - 1], last)
}

// Whether each thing was in an outer strand when its turn came, and there was time for them all.
pub spec fn is_playable(morning: Morning, carried: [Thing]) -> Bool {
  opaque
  last = carried.last() else return true
  earlier = carried[..carried.size - 1]
  is_playable(morning, earlier)
    and carried.size <= 15
    and whereabouts(morning, earlier, last) != middle_after(morning, earlier)
}

pub proof fn carry_one_more(morning: Morning, carried: [Thing], thing: Thing) {
  spec from = whereabouts(morning, carried, thing)
  spec to = middle_after(morning, carried)
  claim middle_after(morning, carried + [thing]) == from
  claim every other: Thing {
    whereabouts(morning, carried + [thing], other)
      == if other == thing { to } else { whereabouts(morning, carried, other) }
  }

  claim is_playable(morning, carried + [thing])
    == (is_playable(morning, carried) and carried.size < 15 and from != to)
}

// So an undo, which leaves off the last thing, always has a braid to go back to.
pub proof fn playable_from_the_start(morning: Morning, carried: [Thing], length: Size) {
  require length <= carried.size
  claim if is_playable(morning, carried) { is_playable(morning, carried[..length]) }

  if length < carried.size {
    playable_from_the_start(morning, carried[..carried.size - 1], length)
  }
}
