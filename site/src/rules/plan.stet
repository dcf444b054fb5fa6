// How Grandmother would finish a braid. She keeps only the most promising braids after each
// crossing, so her plan can always be played, but it may not be the best one.
import ./braid { Braid, Side }
import ./cast { Tale, Thing }
import ./troubles { Trouble }
import ./week { Prize, gold_star, prize_for }

const braids_kept = 60

// A thing to carry, and the prize that can be won that way.
pub data Hint { thing: Thing, prize: Prize }

pub fn hint_for(braid: Braid) -> Hint? {
  plan = finish(braid)
  next_step(plan, braid).map(thing => Hint { thing, prize: prize_for(plan) })
}

// A claim can't make a crossing, so these two play the braid out, and are proved to return true.
pub fn no_finish_wins_more(braid: Braid, carried: [Thing]) -> Bool {
  claim result

  hint = hint_for(braid) else return braid.is_done()
  var played = copy braid
  for thing in carried { _ = played.cross(thing) }
  prize_for(played) <= hint.prize
}

pub fn following_hints_wins_the_promise(braid: Braid) -> Bool {
  claim result

  first = hint_for(braid) else return braid.is_done()
  var played = copy braid
  while hint_for(played) is some(hint) {
    if hint.prize != first.prize or not played.cross(hint.thing) { return false }
  }

  played.is_done() and prize_for(played) == first.prize
}

// Returns the braid with all of its crossings made. She adds twists only for more happy endings.
pub fn finish(braid: Braid) -> Braid {
  neat = search(braid, may_twist: false)
  if neat.happy_endings() == 3 { return neat }
  twisted = search(braid, may_twist: true)
  if twisted.happy_endings() > neat.happy_endings() { twisted } else { neat }
}

// The plan to give a hint from, where `earlier` is the one that the last hint came from.
pub fn plan_for(braid: Braid, earlier: Braid?) -> Braid {
  // Having asked before never makes her advice worse.
  claim prize_for(result) >= prize_for(finish(braid))

  // While a plan is followed, one hint never promises less than the last.
  claim if earlier is some(plan) and next_step(plan, braid) is not none {
    prize_for(result) >= prize_for(plan)
  }

  // She never goes by a plan that the braid has strayed from.
  claim identical(result, finish(braid)) or next_step(result, braid) is not none

  plan = earlier else return finish(braid)
  if next_step(plan, braid) is none { return finish(braid) }
  if prize_for(plan) == gold_star { return plan }

  // A plan includes the player's own earlier crossings, so after an undo there may be a better one.
  fresh = finish(braid)
  if prize_for(plan) > prize_for(fresh) { plan } else { fresh }
}

// What the plan carries next, or none if the braid has strayed from it.
pub fn next_step(plan: Braid, braid: Braid) -> Thing? {
  made = braid.crossings.size
  next = try plan.crossings.get(made)
  if plan.morning == braid.morning and plan.crossings[..made] == braid.crossings {
    next.thing
  } else {
    none
  }
}

fn search(braid: Braid, may_twist: Bool) -> Braid {
  var kept: List<Braid> = [braid]
  while not kept[0].is_done() {
    var longer = kept.flat_map(shorter => extensions(shorter, may_twist))
    longer.sort_by(cost)
    var seen = Set<List<Standing>>()
    longer.retain(other => seen.add(standings(other)))
    longer.truncate(braids_kept)
    kept = longer
  }

  kept[0]
}

fn extensions(braid: Braid, may_twist: Bool) -> List<Braid> {
  var found = List<Braid>()
  for side in Side.all {
    if braid.would_twist(side) and not may_twist { continue }
    outer = if side == :left { braid.left } else { braid.right }
    for thing in outer.things {
      var longer = copy braid
      if longer.cross(thing) { found.push(longer) }
    }
  }

  found
}

// Lower is better. Happy endings count only at the bell, or she would neglect one tale for another.
fn cost(braid: Braid) -> (Int, Int, Int) {
  endings = if braid.is_done() { braid.happy_endings() } else { 0 }
  (-endings, Tale.all.sum(tale => braid.strand(tale).troubles.size), braid.twists())
}

// She treats two braids whose tales stand alike as the same, though they may differ in the snags
// that are still ahead, and in which side would twist.
type Standing { tale: Tale, things: List<Thing>, troubles: List<Trouble> }

fn standings(braid: Braid) -> List<Standing> {
  [braid.left.tale, braid.middle.tale, braid.right.tale].map(tale => {
    strand = braid.strand(tale)
    Standing {
      tale,
      things: strand.things.sorted_by(thing => Int(thing)),
      troubles: strand.troubles,
    }
  })
}
