// The braid, which is all that there is to know about one morning's game.
import ./cast { Quality, Tale, Thing }
import ./mornings { Morning }
import ./moves { carry_one_more, is_playable, middle_after, playable_from_the_start, whereabouts }
import ./story { Line, goes_on }
import ./strand { Strand }

pub const braid_length = 15

pub type Side = left | right

// The strand that was on `side` went over the middle one, and left `thing` in it.
pub data Crossing { side: Side, thing: Thing, over: Tale, under: Tale }

pub fn Crossing.touches(self, tale: Tale) -> Bool { @over == tale or @under == tale }

pub type Braid {
  pub readonly morning: Morning,
  pub readonly left: Strand,
  pub readonly middle: Strand,
  pub readonly right: Strand,
  pub readonly crossings: List<Crossing> = [],
}
  claim @left.tale != @middle.tale and @middle.tale != @right.tale and @right.tale != @left.tale
  // Every character and object belongs to exactly one tale.
  claim every thing: Thing {
    [@left.things, @middle.things, @right.things].count(things => things.has(thing)) == 1
  }
  claim @crossings.size <= 15
  // Grandmother never overlooks something that could help.
  claim @left.is_told_out() and @middle.is_told_out() and @right.is_told_out()
  // All three tales follow this morning's plot.
  claim @left.plot == @morning.plot() and @middle.plot == @left.plot and @right.plot == @left.plot
  // The player is never stuck, as both outer strands have something to carry.
  claim not @left.things.is_empty() and not @right.things.is_empty()
  // What was carried says where everything is, so it's all that's needed to braid this again.
  claim is_playable(@morning, cargo(@crossings))
  claim @middle.tale == middle_after(@morning, cargo(@crossings))
  claim every thing: Thing {
    place = whereabouts(@morning, cargo(@crossings), thing)
    @left.things.has(thing) == (place == @left.tale)
      and @middle.things.has(thing) == (place == @middle.tale)
  }

pub spec fn cargo(crossings: [Crossing]) -> [Thing] { crossings.map(crossing => crossing.thing) }

pub fn Braid.new(morning: Morning) -> Braid {
  claim result.morning == morning and result.crossings.is_empty()
  claim result.left.tale == morning.left() and result.right.tale == morning.right()
  claim every thing: Thing { result.strand(thing.home).things.has(thing) }

  plot = morning.plot()
  Braid {
    morning,
    left: Strand(morning.left(), plot),
    middle: Strand(morning.middle(), plot),
    right: Strand(morning.right(), plot),
  }
}

// Returns none if one of the things couldn't have been carried when its turn came.
pub fn Braid.replay(morning: Morning, carried: [Thing]) -> Braid? {
  claim if result is some(made) { made.morning == morning and made.carried() == carried }
  claim (result is not none) == is_playable(morning, carried)

  var braid = Braid(morning)
  for i, thing in carried {
    invariant braid.morning == morning and cargo(braid.crossings) == carried[..i]

    proof playable_from_the_start(morning, carried, i + 1)
    if not braid.cross(thing) { return none }
  }

  braid
}

pub fn Braid.strand(self, tale: Tale) -> read Strand {
  claim result.tale == tale

  if @left.tale == tale { @left } else if @middle.tale == tale { @middle } else { @right }
}

pub fn Braid.carried(self) -> List<Thing> {
  claim result.size == @crossings.size
  claim every i in 0..result.size { result[i] == @crossings[i].thing }
  claim is_playable(@morning, result)

  @crossings.map(crossing => crossing.thing)
}

pub fn Braid.is_done(self) -> Bool {
  claim result == (@crossings.size == 15)

  @crossings.size == braid_length
}

pub fn Braid.happy_endings(self) -> Int {
  claim result
    == [@left.troubles, @middle.troubles, @right.troubles].count(troubles => troubles.is_empty())

  Tale.all.count(tale => @strand(tale).is_happy())
}

// A tale that's held up for want of the quality. The middle one comes first, as it's the nearest.
pub fn Braid.waiting_for(self, quality: Quality) -> Tale? {
  claim if result is some(tale) { @strand(tale).troubles.first()?.need == quality }
  claim if result is none {
    every tale: Tale { @strand(tale).troubles.first()?.need != quality }
  }

  claim if @middle.troubles.first()?.need == quality { result == @middle.tale }

  for tale in [@middle.tale, @left.tale, @right.tale] {
    if @strand(tale).troubles.first()?.need == quality { return tale }
  }

  none
}

// Hair is braided from each side in turn. Taking the same side twice running makes a twist.
pub fn Braid.would_twist(self, side: Side) -> Bool { @crossings.last()?.side == side }

pub spec fn Braid.is_neat(self) -> Bool {
  every i in 1..@crossings.size { @crossings[i].side != @crossings[i - 1].side }
}

pub fn Braid.twists(self) -> Int {
  claim result
    == range_list(1, @crossings.size).count(i => @crossings[i].side == @crossings[i - 1].side)
  claim (result == 0) == @is_neat()

  var twists = 0
  for i in 1..@crossings.size {
    if @crossings[i].side == @crossings[i - 1].side { twists += 1 }
  }

  twists
}

// Crosses the outer strand that has the thing over the middle one, which keeps the thing. Returns
// false if the thing is in the middle already, or the braid is done.
pub fn Braid.cross(edit self, thing: Thing) -> Bool {
  spec was_left = old @left.things.has(thing)
  spec over = if was_left { old @left.tale } else { old @right.tale }
  spec under = old @middle.tale
  spec crossing = old @crossings.size + 1
  claim result == (crossing <= 15 and not old @middle.things.has(thing))
  claim if not result { identical(self, old self) }
  claim if result {
    @crossings
      == old @crossings
        + [Crossing { side: if was_left { :left } else { :right }, thing, over, under }]
  }

  // The two strands change places.
  claim if result {
    @middle.tale == over and under == if was_left { @left.tale } else { @right.tale }
  }

  // The thing moves, and nothing else does.
  claim if result {
    every tale: Tale {
      every other: Thing {
        @strand(tale).things.has(other)
          == if other == thing { tale == under } else { (old self).strand(tale).things.has(other) }
      }
    }
  }

  // Both tales keep what has been told, in its order, and mention the thing before they go on.
  spec departure = Line { crossing, event: :departs(thing, under) }
  spec arrival = Line { crossing, event: :arrives(thing, over) }
  claim if result {
    goes_on((old self).strand(over).lines + [departure], @strand(over).lines, crossing)
  }

  claim if result {
    goes_on((old self).strand(under).lines + [arrival], @strand(under).lines, crossing)
  }

  // Each of the two mends what it can, and the one that was left may meet a snag first.
  claim if result {
    @middle.fares_without(thing, if was_left { old @left } else { old @right })
      and (if was_left { @left } else { @right }).fares_on_from(old @middle)
  }

  // The third strand stays just as it was, and so does the morning.
  claim if was_left { identical(@right, old @right) } else { identical(@left, old @left) }
  claim @morning == old @morning

  if @is_done() or @middle.things.has(thing) { return false }
  spec carried = cargo(@crossings)
  proof carry_one_more(@morning, carried, thing)
  prove whereabouts(@morning, carried, thing) == over
  prove every other: Thing {
    @right.things.has(other) == (whereabouts(@morning, carried, other) == @right.tale)
  }

  side: Side = if @left.things.has(thing) { :left } else { :right }
  edit outer = if side == :left { @left } else { @right }
  @crossings.push(Crossing { side, thing, over: outer.tale, under: @middle.tale })
  prove cargo(@crossings) == carried + [thing]
  outer.give(thing, @middle.tale, @crossings.size)
  @middle.receive(thing, outer.tale, @crossings.size)
  swap(edit outer, edit @middle)
  true
}
