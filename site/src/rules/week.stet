// What's saved of one week. A braid is kept as the things that it carried, and is braided again
// by the rules when it's read, so nothing in storage can break them.
import json { Json }
import ./braid { Braid }
import ./cast { Tale, Thing }
import ./mornings { Morning, Weekday }
import ./moves { is_playable }

// A prize is a heart for each happy ending, or a gold star for all three with no twists.
pub type Prize = Int where 0 <= it <= gold_star
pub const gold_star = 4

pub fn prize_for(braid: Braid) -> Prize {
  claim (result == gold_star)
    == (braid.crossings.size == 15
      and braid.is_neat()
      and every tale: Tale { braid.strand(tale).troubles.is_empty() })
  claim if result != gold_star {
    result == if braid.is_done() { braid.happy_endings() } else { 0 }
  }

  if not braid.is_done() { return 0 }
  if braid.happy_endings() == 3 and braid.twists() == 0 { gold_star } else { braid.happy_endings() }
}

data Day { carried: List<Thing> = [], best: Prize = 0 }
Day is Json

// One copy of a week's braids and prizes. `legacy_day` is the morning that the page was on when
// there was just one week. Nothing sets it now, but such a save still opens there.
pub type Week { pub readonly legacy_day: Weekday = :monday, days: Map<Weekday, Day> = Map() }

pub Week is Json {
  is_saved = true
  legacy_day as "today"
}

pub fn Week.new() -> Week { Week {} }

pub fn Week.best(self, day: Weekday) -> Prize { @days.get(day)?.best else 0 }

// Whether this copy has the morning, and with another braid or prize than the other copy has.
pub fn Week.differs_from(self, other: Week, day: Weekday) -> Bool {
  @days.has(day) and @days.get(day) != other.days.get(day)
}

// The morning's braid, which starts afresh if what was saved couldn't have been played.
pub fn Week.braid(self, morning: Morning) -> Braid {
  claim result.morning == morning
  claim result.crossings.is_empty() or @days.get(morning.day)?.carried == result.carried()

  // A braid that could have been played is never lost.
  claim if @days.get(morning.day) is some(saved) and is_playable(morning, saved.carried) {
    result.carried() == saved.carried
  }

  day = @days.get(morning.day) else return Braid(morning)
  Braid.replay(morning, day.carried) else Braid(morning)
}

// Saves a braid in place of `seen`, which the player was looking at. Returns false if that morning
// has another braid by now, as it may if a second tab is open.
pub fn Week.keep(edit self, braid: Braid, seen: Braid) -> Bool {
  // No braid is ever replaced that the player hasn't seen.
  claim result == ((old self).braid(braid.morning).carried() == seen.carried())
  claim if not result { identical(self, old self) }

  // Trying a morning again never costs a prize.
  claim every day: Weekday { @best(day) >= (old self).best(day) }

  // The braid is kept under its own morning, and wins no more and no less than it has earned.
  claim if result {
    @days.get(braid.morning.day)?.carried == braid.carried()
      and @best(braid.morning.day) == max((old self).best(braid.morning.day), prize_for(braid))
  }

  // It comes back whole.
  claim if result and @braid(braid.morning) returns again { again.carried() == braid.carried() }

  // The rest of the week stays as it was.
  claim every day: Weekday {
    day == braid.morning.day or @days.get(day) == (old @days).get(day)
  }

  claim @legacy_day == old @legacy_day

  if @braid(braid.morning).carried() != seen.carried() { return false }
  best = max(@best(braid.morning.day), prize_for(braid))
  @days[braid.morning.day] = Day { carried: braid.carried(), best }
  true
}

// This tab's copy was played on from `was_stored`, and the browser has `now_stored` in its place.
// Takes that in, without losing what's still waiting to be saved. Returns the waiting days that
// were saved meanwhile.
pub fn Week.take_in(edit self, was_stored: Week, now_stored: Week) -> List<Weekday> {
  claim @legacy_day == now_stored.legacy_day
  claim every day: Weekday { @joins(old self, was_stored, now_stored, day) }
  claim every day: Weekday {
    result.has(day)
      == ((old self).differs_from(was_stored, day) and now_stored.differs_from(was_stored, day))
  }

  in_tab = replace(edit self, copy now_stored)
  for at, day in Weekday.all {
    invariant @legacy_day == now_stored.legacy_day
    invariant every other: Weekday {
      if Int(other) < at {
        @joins(in_tab, was_stored, now_stored, other)
      } else {
        @days.get(other) == now_stored.days.get(other)
      }
    }

    if not in_tab.differs_from(was_stored, day) { continue }
    latest = if now_stored.differs_from(was_stored, day) {
      now_stored.days[day]
    } else {
      in_tab.days[day]
    }

    @days[day] = Day { ..latest, best: max(latest.best, in_tab.best(day)) }
  }

  Weekday.all.filter(
    day => in_tab.differs_from(was_stored, day) and now_stored.differs_from(was_stored, day)
  )
}

// A morning that wasn't waiting is as it's stored, and one that only this tab has played is as it
// was here. If another tab has saved it too, that braid stands, with the better of the two prizes.
pub spec fn Week.joins(
  self,
  in_tab: Week,
  was_stored: Week,
  now_stored: Week,
  day: Weekday,
) -> Bool {
  (mine, theirs, joined) = (in_tab.days.get(day), now_stored.days.get(day), @days.get(day))
  if mine is none or mine == was_stored.days.get(day) {
    joined == theirs
  } else if theirs is none or theirs == was_stored.days.get(day) {
    joined == mine
  } else {
    joined?.carried == theirs?.carried and @best(day) == max(in_tab.best(day), now_stored.best(day))
  }
}
