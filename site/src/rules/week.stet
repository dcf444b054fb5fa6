// What's saved between visits. A braid is kept as the things that it carried, and is braided again
// by the rules when it's read, so nothing in storage can break them.
import json { Json }
import ./braid { Braid }
import ./cast { Thing }
import ./mornings { Morning }

// A prize is a heart for each happy ending, or a gold star for all three with no twists.
pub type Prize = Int where 0 <= it <= gold_star
pub const gold_star = 4

pub fn prize_for(braid: Braid) -> Prize {
  if not braid.is_done() { return 0 }
  if braid.happy_endings() == 3 and braid.twists() == 0 { gold_star } else { braid.happy_endings() }
}

data Day { carried: List<Thing> = [], best: Prize = 0 }
Day is Json

pub type Week { pub today: Morning = :monday, days: Map<Morning, Day> = Map() }
pub Week is Json

pub fn Week.new() -> Week { Week {} }

pub fn Week.best(self, morning: Morning) -> Prize { @days.get(morning)?.best else 0 }

// Today's braid, which starts afresh if what was saved couldn't have been played.
pub fn Week.braid(self) -> Braid {
  day = @days.get(@today) else return Braid(@today)
  Braid.replay(@today, day.carried) else Braid(@today)
}

pub fn Week.keep(edit self, braid: Braid) {
  // Trying a morning again never costs a prize.
  claim every morning: Morning { @best(morning) >= (old self).best(morning) }

  best = max(@best(braid.morning), prize_for(braid))
  @days[braid.morning] = Day { carried: braid.carried(), best }
}
