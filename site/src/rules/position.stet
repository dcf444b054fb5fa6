// A lighter copy of the rules, for looking ahead. It leaves out all that has been told, so it's
// quick to copy, and many braids share one position. cross_in_step ties it to the real rules.
import ./agenda { unmended }
import ./braid { Braid, Side, braid_length }
import ./cast { Quality, Thing }
import ./strand { Strand }
import ./troubles { Trouble }
import ./week { Prize, gold_star, prize_for }

// A set of things, with a bit for each.
type Things = u16 where it < 4096

fn bit(thing: Thing) -> Things { u16(1) << Int(thing) }

fn includes(set: Things, thing: Thing) -> Bool { (set & bit(thing)) != 0 }

fn set_of(things: [Thing]) -> Things {
  claim every thing: Thing { includes(result, thing) == things.has(thing) }

  var set: Things = 0
  for thing in things { set |= bit(thing) }
  set
}

// For each quality, the things that have it.
const helpers: List<Things> =
  Quality.all.map(quality => set_of(Thing.all.filter(thing => thing.has(quality))))

// A Strand without its story. The limit lets the prover see that a crossing can always be made.
pub data Standing { things: Things, troubles: List<Trouble>, snags: List<Trouble> }
  where troubles.size + snags.size <= Trouble.all.size

fn standing_of(strand: Strand) -> Standing {
  Standing { things: set_of(strand.things), troubles: strand.troubles, snags: strand.snags }
}

pub fn Standing.has(self, thing: Thing) -> Bool { includes(@things, thing) }

pub fn Standing.can_meet(self, need: Quality) -> Bool {
  claim result == any thing: Thing { @has(thing) and thing.has(need) }

  (@things & helpers[Int(need)]) != 0
}

spec fn Standing.company(self) -> [Thing] { Thing.all.filter(thing => @has(thing)) }

pub fn Standing.without(self, thing: Thing) -> Standing {
  claim every other: Thing { result.has(other) == (other != thing and @has(other)) }
  claim every trouble in @troubles {
    result.troubles.has(trouble) or result.can_meet(trouble.need)
  }

  var next = Standing { ..self, things: @things & ~bit(thing) }
  if @snags.first_where(snag => snag.cause == thing) is some(snag) {
    next.snags.retain(other => other != snag)
    next.troubles.insert(0, snag)
  }

  next.mend()
  next
}

pub fn Standing.joined_by(self, thing: Thing) -> Standing {
  claim every other: Thing { result.has(other) == (other == thing or @has(other)) }
  claim every trouble in @troubles {
    result.troubles.has(trouble) or result.can_meet(trouble.need)
  }

  var next = Standing { ..self, things: @things | bit(thing) }
  next.mend()
  next
}

fn Standing.mend(edit self) {
  claim @things == old @things and @snags == old @snags
  claim @troubles == unmended(old @troubles, @company())
  claim every trouble in old @troubles { @troubles.has(trouble) or @can_meet(trouble.need) }
  claim terminates
  claim never panics

  while @troubles.first() is some(trouble) and @can_meet(trouble.need) {
    invariant unmended(@troubles, @company()) == unmended(old @troubles, @company())
    invariant every other in old @troubles { @troubles.has(other) or @can_meet(other.need) }
    decreases @troubles.size

    @troubles.retain(other => other != trouble)
  }
}

// A braid with no twists yet remembers the side that it took last.
pub type Neatness = neat(last: Side?) | twisted

// A Braid without its past.
pub data Position {
  left: Standing,
  middle: Standing,
  right: Standing,
  crossings_left: u8,
  neatness: Neatness,
}

pub fn position_of(braid: Braid) -> Position {
  claim every thing: Thing {
    result.can_carry(thing) == (not braid.is_done() and not braid.middle.things.has(thing))
  }

  claim (result.crossings_left == 0) == braid.is_done()
  claim if braid.is_done() { result.prize() == prize_for(braid) }
  claim never panics

  Position {
    left: standing_of(braid.left),
    middle: standing_of(braid.middle),
    right: standing_of(braid.right),
    crossings_left: u8(braid_length - braid.crossings.size),
    neatness: if braid.twists() == 0 { :neat(braid.crossings.last()?.side) } else { :twisted },
  }
}

pub fn Position.can_carry(self, thing: Thing) -> Bool {
  @crossings_left > 0 and not @middle.has(thing)
}

pub fn Position.after(self, thing: Thing) -> Position {
  require @can_carry(thing)
  claim result.crossings_left == @crossings_left - 1
  claim never panics
  claim terminates

  side: Side = if @left.has(thing) { :left } else { :right }
  crossings_left = @crossings_left - 1
  neatness: Neatness = if @neatness is :neat(last) and last != side {
    :neat(side)
  } else {
    :twisted
  }

  under = @middle.joined_by(thing)
  match side {
    :left => Position {
      left: under,
      middle: @left.without(thing),
      right: @right,
      crossings_left,
      neatness,
    }
    :right => Position {
      left: @left,
      middle: @right.without(thing),
      right: under,
      crossings_left,
      neatness,
    }
  }
}

// What the braid wins if it stands like this at the bell.
pub fn Position.prize(self) -> Prize {
  happy =
    [@left.troubles.size, @middle.troubles.size, @right.troubles.size].count(size => size == 0)
  if happy == 3 and @neatness != :twisted { gold_star } else { happy }
}

// Whether some way of finishing wins the prize, or a better one.
pub spec fn Position.can_win(self, prize: Int) -> Bool {
  decreases @crossings_left

  if prize <= 0 { return true }
  if @crossings_left == 0 { return @prize() >= prize }
  any thing: Thing { @can_carry(thing) and @after(thing).can_win(prize) }
}

// Makes a crossing on the real braid, to prove that this copy of the rules agrees with it.
pub fn cross_in_step(edit braid: Braid, thing: Thing) -> Bool {
  claim result == position_of(old braid).can_carry(thing)
  claim position_of(braid)
    == if result { position_of(old braid).after(thing) } else { position_of(old braid) }

  spec before = braid
  if not braid.cross(thing) { return false }
  spec was_left = before.left.things.has(thing)
  proof gives_alike(if was_left { before.left } else { before.right }, braid.middle, thing)
  proof receives_alike(before.middle, if was_left { braid.left } else { braid.right }, thing)
  true
}

proof fn gives_alike(before: Strand, after: Strand, thing: Thing) {
  require before.plot.size <= Trouble.all.size and after.plot == before.plot
  require after.fares_without(thing, before)
  require every other: Thing {
    after.things.has(other) == (other != thing and before.things.has(other))
  }

  claim standing_of(after) == standing_of(before).without(thing)

  same_set(set_of(after.things), set_of(before.things) & ~bit(thing))
  mends_alike(before.troubles, after.things, standing_of(after).company())
  if before.snags.first_where(snag => snag.cause == thing) is some(snag) {
    mends_alike([snag] + before.troubles, after.things, standing_of(after).company())
  }
}

proof fn receives_alike(before: Strand, after: Strand, thing: Thing) {
  require before.plot.size <= Trouble.all.size and after.plot == before.plot
  require after.fares_on_from(before)
  require every other: Thing {
    after.things.has(other) == (other == thing or before.things.has(other))
  }

  claim standing_of(after) == standing_of(before).joined_by(thing)

  same_set(set_of(after.things), set_of(before.things) | bit(thing))
  mends_alike(before.troubles, after.things, standing_of(after).company())
}

proof fn same_set(one: Things, other: Things) {
  require every thing: Thing { includes(one, thing) == includes(other, thing) }
  claim one == other
}

proof fn mends_alike(troubles: [Trouble], things: [Thing], others: [Thing]) {
  require every thing: Thing { things.has(thing) == others.has(thing) }
  claim unmended(troubles, things) == unmended(troubles, others)
  decreases troubles.size

  if troubles.first() is some(trouble) {
    mends_alike(troubles.filter(other => other != trouble), things, others)
  }
}
