// How many more things a tale has to be given, at the very least, before it can be happy. Each
// crossing brings just one, so this shows early on that a prize is out of reach.
import ./cast { Quality, Thing }
import ./position { Position, Standing }
import ./troubles { Trouble }
import ./week { Prize, gold_star }

// A set of qualities, with a bit for each.
type Needs = u16 where it < set_count
const set_count = 1 << Quality.all.size

fn bit(quality: Quality) -> Needs { u16(1) << Int(quality) }

fn includes(needs: Needs, quality: Quality) -> Bool { (needs & bit(quality)) != 0 }

fn unmet_by(needs: Needs, thing: Thing) -> Needs {
  claim every quality: Quality {
    includes(result, quality) == (includes(needs, quality) and not thing.has(quality))
  }

  needs & ~(bit(thing.first) | bit(thing.second))
}

// For each set of needs, the fewest things that meet them all. The build checks the `where`, which
// is all that the proofs take from the table.
type HelperCounts = [u8; set_count] where are_sound(it)
const fewest_helpers: HelperCounts = count_helpers()

fn count_helpers() -> HelperCounts {
  var fewest = [u8(0); set_count]
  for needs in Needs(1)..set_count {
    smaller = Thing.all.map(thing => unmet_by(needs, thing)).filter(left => left != needs)
    fewest[needs] = 1 + (smaller.map(left => fewest[left]).min() else panic("nothing can help"))
  }

  fewest
}

fn are_sound(fewest: [u8; set_count]) -> Bool {
  claim if result {
    fewest[0] == 0 and every needs: Needs { is_row_sound(fewest, needs) }
  }

  for needs in Needs(0)..set_count {
    if not is_row_sound(fewest, needs) { return false }
  }

  fewest[0] == 0
}

// One thing saves at most one helper, and one need fewer never takes more.
fn is_row_sound(fewest: [u8; set_count], needs: Needs) -> Bool {
  Thing.all.all(thing => fewest[needs] <= Int(fewest[unmet_by(needs, thing)]) + 1)
    and Quality.all.all(quality => fewest[needs & ~bit(quality)] <= fewest[needs])
}

spec fn lacks(standing: Standing, troubles: [Trouble], quality: Quality) -> Bool {
  not standing.can_meet(quality) and any trouble in troubles { trouble.need == quality }
}

fn lacking(standing: Standing) -> Needs {
  claim every quality: Quality {
    includes(result, quality) == lacks(standing, standing.troubles, quality)
  }

  claim if standing.troubles.is_empty() { result == 0 }

  var needs: Needs = 0
  for i, trouble in standing.troubles {
    invariant every quality: Quality {
      includes(needs, quality) == lacks(standing, standing.troubles[..i], quality)
    }

    if not standing.can_meet(trouble.need) { needs |= bit(trouble.need) }
  }

  needs
}

fn shortfall(standing: Standing) -> Int { fewest_helpers[lacking(standing)] }

// A prize that's out of reach can't be won. One that isn't has to be searched for.
pub fn is_out_of_reach(position: Position, prize: Prize) -> Bool {
  if prize == gold_star and position.neatness == :twisted { return true }

  (a, b, c) = (shortfall(position.left), shortfall(position.middle), shortfall(position.right))
  crossings_needed = match prize {
    0 => 0
    1 => min(a, min(b, c))
    2 => min(a + b, min(a + c, b + c))
    else => a + b + c
  }

  crossings_needed > position.crossings_left
}

pub proof fn out_of_reach_is_lost(position: Position, prize: Prize) {
  require is_out_of_reach(position, prize)
  claim not position.can_win(prize)
  decreases position.crossings_left

  // A crossing brings the prize at most one thing nearer, and uses up one crossing.
  prove every thing: Thing {
    if position.can_carry(thing) { not position.after(thing).can_win(prize) }
  } by {
    giving_never_helps(position.left, thing)
    giving_never_helps(position.right, thing)
    receiving_helps_by_one(position.middle, thing)
    out_of_reach_is_lost(position.after(thing), prize)
  }

  prove if position.crossings_left == 0 { position.prize() < prize }
}

proof fn giving_never_helps(standing: Standing, thing: Thing) {
  claim shortfall(standing.without(thing)) >= shortfall(standing)

  spec after = standing.without(thing)
  prove every quality: Quality {
    if after.can_meet(quality) { standing.can_meet(quality) }
  }

  prove every quality: Quality {
    if lacks(standing, standing.troubles, quality) { lacks(after, after.troubles, quality) }
  }

  fewer_needs_take_no_more(lacking(standing), lacking(after))
}

proof fn receiving_helps_by_one(standing: Standing, thing: Thing) {
  claim shortfall(standing.joined_by(thing)) >= shortfall(standing) - 1

  row_is_sound(lacking(standing))
  prove every quality: Quality {
    if standing.joined_by(thing).can_meet(quality) {
      standing.can_meet(quality) or thing.has(quality)
    }
  }

  prove every quality: Quality {
    if lacks(standing, standing.troubles, quality) and not thing.has(quality) {
      lacks(standing.joined_by(thing), standing.joined_by(thing).troubles, quality)
    }
  }

  fewer_needs_take_no_more(unmet_by(lacking(standing), thing), lacking(standing.joined_by(thing)))
}

proof fn row_is_sound(needs: Needs) { claim is_row_sound(fewest_helpers, needs) }

proof fn fewer_needs_take_no_more(fewer: Needs, more: Needs) {
  require every quality: Quality {
    if includes(fewer, quality) { includes(more, quality) }
  }

  claim fewest_helpers[fewer] <= fewest_helpers[more]
  decreases more

  if Quality.all.first_where(quality => includes(more, quality) and not includes(fewer, quality))
      is some(extra) {
    fewer_needs_take_no_more(fewer, more & ~bit(extra))
  }
}
