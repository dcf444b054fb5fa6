// How Grandmother would go on with a braid. She tries every way of finishing it that stands a
// chance, so her hint is exact.
import ./braid { Braid, Side }
import ./cast { Thing }
import ./position { Position, position_of }
import ./shortfall { is_out_of_reach }
import ./week { Prize, gold_star, prize_for }

// A thing to carry, and the prize that can be won that way.
pub data Hint { thing: Thing, prize: Prize }

// Returns none if the braid is done.
pub fn hint_for(braid: Braid) -> Hint? {
  position = position_of(braid)
  choices =
    Thing.all.filter(thing => position.can_carry(thing)).sorted_by(thing => drawbacks(braid, thing))
  for prize in reverse 0..=gold_star {
    var dead_ends = Set<Position>()
    for thing in choices {
      if search(position.after(thing), prize, edit dead_ends) { return Hint { thing, prize } }
    }
  }

  none
}

// Lower is better. A twist counts for more than mending nothing at once.
fn drawbacks(braid: Braid, thing: Thing) -> Int {
  side: Side = if braid.left.things.has(thing) { :left } else { :right }
  mends = braid.middle.troubles.first() is some(trouble) and thing.has(trouble.need)
  (if braid.would_twist(side) { 2 } else { 0 }) + (if mends { 0 } else { 1 })
}

// Whether some way of finishing wins the prize, or a better one. It can't be won from `dead_ends`.
fn search(take position: Position, prize: Prize, edit dead_ends: Set<Position>) -> Bool {
  if prize == 0 { return true }
  if position.crossings_left == 0 { return position.prize() >= prize }
  if is_out_of_reach(position, prize) or dead_ends.has(position) { return false }
  for thing in Thing.all {
    if position.can_carry(thing) and search(position.after(thing), prize, edit dead_ends) {
      return true
    }
  }

  dead_ends.add(position)
  false
}

// A claim can't make a crossing, so these two play the braid out, and are proved to return true.
pub fn no_finish_wins_more(braid: Braid, carried: [Thing]) -> Bool {
  claim result

  hint = hint_for(braid) else return braid.is_done()
  var played = copy braid
  for thing in carried { _ = played.cross(thing) }
  prize_for(played) <= hint.prize
}

pub fn following_hints_wins_the_promise(braid: Braid) -> Bool {
  claim result

  first = hint_for(braid) else return braid.is_done()
  var played = copy braid
  while hint_for(played) is some(hint) {
    if hint.prize != first.prize or not played.cross(hint.thing) { return false }
  }

  played.is_done() and prize_for(played) == first.prize
}
