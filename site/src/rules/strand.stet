// One tale as it stands: who is in it, what's wrong, and all that Grandmother has told of it.
import ./agenda { agenda, chapters, is_in_order, snag_ahead, unmended }
import ./cast { Tale, Thing }
import ./story { Event, Line, company, goes_on, is_coherent, is_open, is_present, was_mended }
import ./troubles { Trouble }

pub type Strand {
  pub readonly tale: Tale,
  pub readonly things: List<Thing>,
  // The plot that the tale set out from.
  pub readonly plot: ProofOnly<List<Trouble>>,
  // The troubles left to mend, in order. The tale is held up at the first.
  pub readonly troubles: List<Trouble>,
  pub readonly lines: List<Line> = [],
  // The snags that could still happen.
  pub readonly snags: List<Trouble>,
  // The troubles that have begun. There are several when a snag has interrupted another.
  begun: Set<Trouble> = Set(),
}
  claim is_coherent(@tale, @lines)
  // Nothing comes or goes without a mention.
  claim every thing: Thing { @things.has(thing) == is_present(@tale, @lines, thing) }
  claim @things == company(@tale, @lines)
  claim every trouble: Trouble { @begun.has(trouble) == is_open(@lines, trouble) }
  // No trouble is skipped, or begun and then forgotten.
  claim every trouble in chapters(@tale, @plot) {
    @troubles.has(trouble) or was_mended(@lines, trouble)
  }
  claim every trouble in @begun { @troubles.has(trouble) }
  claim every trouble in @troubles { trouble.tale == @tale }
  claim every snag in @snags { snag.tale == @tale }
  claim @troubles.size + @snags.size <= @plot.size
  // Troubles come in the plot's order, and a snag comes the first time that its cause leaves.
  claim @troubles == agenda(@tale, @plot, @lines)
  claim is_in_order(@tale, @plot, @lines)
  claim every thing: Thing {
    @snags.first_where(snag => snag.cause == thing) == snag_ahead(@tale, @plot, @lines, thing)
  }

// Takes this tale's troubles from a plot that has those of all three.
pub fn Strand.new(tale: Tale, plot: [Trouble]) -> Strand {
  claim result.tale == tale and result.plot == plot and result.is_told_out()
  claim every thing: Thing { result.things.has(thing) == (thing.home == tale) }

  var strand = Strand {
    tale,
    things: Thing.all.filter(thing => thing.home == tale),
    plot: proof_only(plot),
    troubles: plot.filter(trouble => trouble.tale == tale and trouble.cause is none),
    snags: plot.filter(trouble => trouble.tale == tale and trouble.cause is not none),
  }

  strand.tell_on(0)
  strand
}

pub fn Strand.is_happy(self) -> Bool {
  claim if result {
    every trouble in chapters(@tale, @plot) { was_mended(@lines, trouble) }
  }

  claim if result {
    every trouble: Trouble { not is_open(@lines, trouble) }
  }

  claim result == agenda(@tale, @plot, @lines).is_empty()

  @troubles.is_empty()
}

// Whether the tale has gone as far as it can with the things that it has.
pub spec fn Strand.is_told_out(self) -> Bool {
  trouble = @troubles.first() else return true
  is_open(@lines, trouble) and every thing in @things { not thing.has(trouble.need) }
}

// The trouble that carrying the thing off would cause.
pub fn Strand.snag_for(self, thing: Thing) -> Trouble? {
  claim result == snag_ahead(@tale, @plot, @lines, thing)

  @snags.first_where(snag => snag.cause == thing)
}

// Whether this has the troubles that `before` had, less those that its things have now mended.
pub spec fn Strand.fares_on_from(self, before: Strand) -> Bool {
  @snags == before.snags and @troubles == unmended(before.troubles, @things)
}

// The same when a thing has left, whose snag then comes first.
pub spec fn Strand.fares_without(self, thing: Thing, before: Strand) -> Bool {
  snag = before.snags.first_where(snag => snag.cause == thing) else return @fares_on_from(before)
  @snags == before.snags.filter(other => other != snag)
    and @troubles == unmended([snag] + before.troubles, @things)
}

pub fn Strand.give(edit self, thing: Thing, to: Tale, crossing: Int) {
  proved require @things.has(thing)
  claim @tale == old @tale and @is_told_out()
  claim every other: Thing {
    @things.has(other) == (other != thing and (old @things).has(other))
  }

  claim goes_on(old @lines + [Line { crossing, event: :departs(thing, to) }], @lines, crossing)
  claim @plot == old @plot
  claim @fares_without(thing, old self)

  if @snag_for(thing) is some(snag) {
    @snags.retain(other => other != snag)
    @troubles.insert(0, snag)
  }

  @things.retain(other => other != thing)
  @lines.push(Line { crossing, event: :departs(thing, to) })
  @tell_on(crossing)
}

pub fn Strand.receive(edit self, thing: Thing, from: Tale, crossing: Int) {
  proved require not @things.has(thing)
  claim @tale == old @tale and @is_told_out()
  claim @things == old @things + [thing]
  claim goes_on(old @lines + [Line { crossing, event: :arrives(thing, from) }], @lines, crossing)
  claim @plot == old @plot
  claim @fares_on_from(old self)

  @things.push(thing)
  @lines.push(Line { crossing, event: :arrives(thing, from) })
  @tell_on(crossing)
}

// Mends one trouble after another, until there's one that nothing here can help with.
fn Strand.tell_on(edit self, crossing: Int) {
  claim @tale == old @tale and @things == old @things and @is_told_out()
  claim goes_on(old @lines, @lines, crossing)
  claim @plot == old @plot
  claim @fares_on_from(old self)

  var has_mended = false
  while @troubles.first() is some(trouble) {
    invariant every other in @troubles { other.tale == @tale }
    invariant unmended(@troubles, @things) == unmended(old @troubles, @things)

    // Either line that may be added here follows from those before it.
    prove trouble.tale == @tale and @begun.has(trouble) == is_open(@lines, trouble)
    if not @begun.has(trouble) {
      @begun.add(trouble)
      @lines.push(Line { crossing, event: :begins(trouble) })
    } else if has_mended {
      @lines.push(Line { crossing, event: :resumes(trouble) })
    }

    // The story still makes sense here, so only the rescue is left to account for.
    prove is_coherent(@tale, @lines) and is_open(@lines, trouble)
    prove @things == company(@tale, @lines)
    prove @troubles == agenda(@tale, @plot, @lines) and is_in_order(@tale, @plot, @lines)
    helper = @things.last_where(thing => thing.has(trouble.need)) else return
    prove is_present(@tale, @lines, helper)
    @troubles.retain(other => other != trouble)
    @begun.swap_remove(trouble)
    @lines.push(Line { crossing, event: :mends(trouble, helper) })
    has_mended = true
  }
}
