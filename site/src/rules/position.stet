// A lighter copy of the rules, for looking ahead. It leaves out all that has been told, so it's
// quick to copy, and braids that have the same future have the same position.
import ./braid { Braid, Side, braid_length }
import ./cast { Quality, Thing }
import ./strand { Strand }
import ./troubles { Trouble }
import ./week { Prize, gold_star }

// A set of things, with a bit for each.
type Things = u16

fn bit(thing: Thing) -> Things { u16(1) << Int(thing) }

fn set_of(things: [Thing]) -> Things {
  var set: Things = 0
  for thing in things { set |= bit(thing) }
  set
}

// For each quality, the things that have it.
const helpers: List<Things> =
  Quality.all.map(quality => set_of(Thing.all.filter(thing => thing.has(quality))))

// What's left of a Strand.
pub data Standing { things: Things, troubles: List<Trouble>, snags: List<Trouble> }

fn standing_of(strand: Strand) -> Standing {
  Standing { things: set_of(strand.things), troubles: strand.troubles, snags: strand.snags }
}

pub fn Standing.has(self, thing: Thing) -> Bool { (@things & bit(thing)) != 0 }

pub fn Standing.can_meet(self, need: Quality) -> Bool { (@things & helpers[Int(need)]) != 0 }

fn Standing.without(self, thing: Thing) -> Standing {
  var next = Standing { ..self, things: @things & ~bit(thing) }
  if @snags.first_where(snag => snag.cause == thing) is some(snag) {
    next.snags.retain(other => other != snag)
    next.troubles.insert(0, snag)
  }

  next.mend()
  next
}

fn Standing.joined_by(self, thing: Thing) -> Standing {
  var next = Standing { ..self, things: @things | bit(thing) }
  next.mend()
  next
}

fn Standing.mend(edit self) {
  while @troubles.first() is some(trouble) and @can_meet(trouble.need) {
    @troubles.retain(other => other != trouble)
  }
}

// A braid with no twists yet remembers the side that it took last.
pub type Neatness = neat(last: Side?) | twisted

// What's left of a Braid.
pub data Position {
  left: Standing,
  middle: Standing,
  right: Standing,
  crossings_left: u8,
  neatness: Neatness,
}

pub fn position_of(braid: Braid) -> Position {
  Position {
    left: standing_of(braid.left),
    middle: standing_of(braid.middle),
    right: standing_of(braid.right),
    crossings_left: u8(braid_length - braid.crossings.size),
    neatness: if braid.twists() == 0 { :neat(braid.crossings.last()?.side) } else { :twisted },
  }
}

pub fn Position.can_carry(self, thing: Thing) -> Bool {
  @crossings_left > 0 and not @middle.has(thing)
}

pub fn Position.after(self, thing: Thing) -> Position {
  require @can_carry(thing)

  side: Side = if @left.has(thing) { :left } else { :right }
  crossings_left = @crossings_left - 1
  neatness: Neatness = if @neatness is :neat(last) and last != side {
    :neat(side)
  } else {
    :twisted
  }

  under = @middle.joined_by(thing)
  match side {
    :left => Position {
      left: under,
      middle: @left.without(thing),
      right: @right,
      crossings_left,
      neatness,
    }
    :right => Position {
      left: @left,
      middle: @right.without(thing),
      right: under,
      crossings_left,
      neatness,
    }
  }
}

// What the braid wins if it stands like this at the bell.
pub fn Position.prize(self) -> Prize {
  happy =
    [@left.troubles.size, @middle.troubles.size, @right.troubles.size].count(size => size == 0)
  if happy == 3 and @neatness != :twisted { gold_star } else { happy }
}
