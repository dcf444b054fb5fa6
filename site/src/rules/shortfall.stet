// How many more things a tale has to be given, at the very least, before it can be happy. Each
// crossing brings just one, so this shows early on that a prize is out of reach.
import ./cast { Quality, Thing }
import ./position { Position, Standing }
import ./week { Prize, gold_star }

// A set of qualities, with a bit for each.
type Needs = u16 where it < 8192

fn bit(quality: Quality) -> Needs { u16(1) << Int(quality) }

fn unmet_by(needs: Needs, thing: Thing) -> Needs { needs & ~(bit(thing.first) | bit(thing.second)) }

// For each set of needs, the fewest things that meet them all.
const fewest_helpers: List<u8> = count_helpers()

fn count_helpers() -> List<u8> {
  var fewest: List<u8> = [0]
  for needs in Needs(1)..8192 {
    smaller = Thing.all.map(thing => unmet_by(needs, thing)).filter(left => left != needs)
    fewest.push(1 + (smaller.map(left => fewest[left]).min() else panic("nothing can help")))
  }

  fewest
}

fn lacking(standing: Standing) -> Needs {
  var needs: Needs = 0
  for trouble in standing.troubles {
    if not standing.can_meet(trouble.need) { needs |= bit(trouble.need) }
  }

  needs
}

fn shortfall(standing: Standing) -> u8 { fewest_helpers[lacking(standing)] }

// If this is true, the prize can't be won. If it's false, it still may not be.
pub fn is_out_of_reach(position: Position, prize: Prize) -> Bool {
  if prize == gold_star and position.neatness == :twisted { return true }

  (a, b, c) = (shortfall(position.left), shortfall(position.middle), shortfall(position.right))
  crossings_needed = match prize {
    0 => 0
    1 => min(a, min(b, c))
    2 => min(a + b, min(a + c, b + c))
    else => a + b + c
  }

  crossings_needed > position.crossings_left
}
