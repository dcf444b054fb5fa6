// How Grandmother would go on with a braid. She tries every way of finishing it that stands a
// chance, so her hint is exact.
import ./braid { Braid, Side }
import ./cast { Thing }
import ./position { Position, cross_in_step, position_of }
import ./shortfall { is_out_of_reach, out_of_reach_is_lost }
import ./week { Prize, gold_star, prize_for }

// A thing to carry, and the prize that can be won that way.
pub data Hint { thing: Thing, prize: Prize }

spec fn wins_at_most(position: Position, prize: Int) -> Bool {
  every better in prize + 1..=gold_star { not position.can_win(better) }
}

// Whether the prize can still be won after carrying the thing.
spec fn keeps(position: Position, thing: Thing, prize: Int) -> Bool {
  position.can_carry(thing) and position.after(thing).can_win(prize)
}

// Returns none if the braid is done.
pub fn hint_for(braid: Braid) -> Hint? {
  claim (result is none) == braid.is_done()
  claim if result is some(hint) {
    wins_at_most(position_of(braid), hint.prize)
      and keeps(position_of(braid), hint.thing, hint.prize)
  }

  // Of the things that keep that prize, none has fewer drawbacks.
  claim if result is some(hint) {
    every other: Thing {
      if keeps(position_of(braid), other, hint.prize) {
        drawbacks(braid, hint.thing) <= drawbacks(braid, other)
      }
    }
  }

  if braid.is_done() { return none }
  position = position_of(braid)
  choices = choices_in_order(braid)
  for prize in reverse 1..gold_star + 1 {
    invariant wins_at_most(position, prize - 1)

    var dead_ends = Set<Position>()
    for i, thing in choices {
      invariant every j in 0..i { not keeps(position, choices[j], prize) }

      if search(position.after(thing), prize, edit dead_ends) { return Hint { thing, prize } }
    }
  }

  // With nothing left to win, only the drawbacks count.
  Hint { thing: choices[0], prize: 0 }
}

fn choices_in_order(braid: Braid) -> List<Thing> {
  claim every thing: Thing { result.has(thing) == not braid.middle.things.has(thing) }
  claim every j in 0..result.size {
    every i in 0..j { drawbacks(braid, result[i]) <= drawbacks(braid, result[j]) }
  }

  (braid.left.things + braid.right.things).sorted_by(thing => drawbacks(braid, thing))
}

// Whether carrying the thing makes a twist, and then whether it mends nothing at once.
fn drawbacks(braid: Braid, thing: Thing) -> (Bool, Bool) {
  side: Side = if braid.left.things.has(thing) { :left } else { :right }
  mends = braid.middle.troubles.first() is some(trouble) and thing.has(trouble.need)
  (braid.would_twist(side), not mends)
}

// Whether some way of finishing wins the prize, or a better one. It can't be won from `dead_ends`.
fn search(take position: Position, prize: Prize, edit dead_ends: Set<Position>) -> Bool {
  proved require prize > 0
  proved require every lost in dead_ends { not lost.can_win(prize) }
  claim result == (old position).can_win(prize)
  claim every lost in dead_ends { not lost.can_win(prize) }

  proof if is_out_of_reach(position, prize) { out_of_reach_is_lost(position, prize) }
  if position.crossings_left == 0 { return position.prize() >= prize }
  if is_out_of_reach(position, prize) or dead_ends.has(position) { return false }
  for i, thing in Thing.all {
    invariant every j in 0..i { not keeps(position, Thing.all[j], prize) }

    if position.can_carry(thing) and search(position.after(thing), prize, edit dead_ends) {
      return true
    }
  }

  dead_ends.add(position)
  false
}

// A claim can't make a crossing, so these two play the braid out, and are proved to return true.
pub fn no_finish_wins_more(braid: Braid, carried: [Thing]) -> Bool {
  claim result

  hint = hint_for(braid) else return braid.is_done()
  var played = copy braid
  for thing in carried {
    invariant wins_at_most(position_of(played), hint.prize)

    _ = cross_in_step(edit played, thing)
  }

  prove if played.is_done() { position_of(played).can_win(prize_for(played)) }
  prize_for(played) <= hint.prize
}

pub fn following_hints_wins_the_promise(braid: Braid) -> Bool {
  claim result

  first = hint_for(braid) else return braid.is_done()
  var played = copy braid
  while hint_for(played) is some(hint) {
    invariant wins_at_most(position_of(played), first.prize)
      and position_of(played).can_win(first.prize)

    prove position_of(played).can_win(hint.prize)
    prove hint.prize == first.prize
    if hint.prize != first.prize or not cross_in_step(edit played, hint.thing) { return false }
  }

  prove position_of(played).can_win(prize_for(played))
  played.is_done() and prize_for(played) == first.prize
}
