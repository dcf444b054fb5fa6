// All of a player's braids and prizes. Each week is a save of its own, so one that can't be read
// costs no other.
import json
import ./braid { Braid }
import ./mornings { Morning, WeekNumber, all_mornings, week_count }
import ./week { Prize, Week, gold_star, prize_for }

pub data Save {
  // What was last found in the browser's storage.
  text: Text? = none,
  is_unreadable: Bool = false,
  week: Week = Week(),
  // Whether the week has a braid that isn't in the text yet.
  is_changed: Bool = false,
}

pub fn Save.new(text: Text?) -> Save {
  written = text else return Save {}
  week = json.try_decode<Week>(written) else return Save { text, is_unreadable: true }
  Save { text, week }
}

pub type Year { saves: [Save; week_count] }

pub fn Year.new() -> Year { Year { saves: [Save {}; week_count] } }

pub fn Year.save(self, week: WeekNumber) -> read Save { @saves[week - 1] }

// Replaces the week with what the browser has stored for it.
pub fn Year.take_in(edit self, week: WeekNumber, text: Text?) {
  // Whatever the text is, no other week is touched.
  claim every other: WeekNumber {
    other == week or identical(@save(other), (old self).save(other))
  }

  @saves[week - 1] = Save(text)
}

pub fn Year.best(self, morning: Morning) -> Prize { @save(morning.week).week.best(morning.day) }

pub fn Year.braid(self, morning: Morning) -> Braid { @save(morning.week).week.braid(morning) }

pub fn Year.is_begun(self, morning: Morning) -> Bool {
  claim result == (0 < @braid(morning).crossings.size < 15)

  braid = @braid(morning)
  not braid.crossings.is_empty() and not braid.is_done()
}

pub fn Year.gold_stars(self) -> Int { all_mornings.count(morning => @best(morning) == gold_star) }

// Keeps a braid in its own week, as Week.keep does.
pub fn Year.keep(edit self, braid: Braid, seen: Braid) -> Bool {
  claim result == ((old self).braid(braid.morning).carried() == seen.carried())
  claim if not result { identical(self, old self) }
  claim if result {
    @save(braid.morning.week).is_changed
      and @best(braid.morning) == max((old self).best(braid.morning), prize_for(braid))
  }

  claim if result and @braid(braid.morning) returns again { again.carried() == braid.carried() }

  // Playing one morning never changes another's braid or prize.
  claim every other: Morning {
    other == braid.morning or @best(other) == (old self).best(other)
  }

  claim every other: Morning {
    if other != braid.morning
        and @braid(other) returns now
        and (old self).braid(other) returns earlier {
      now.carried() == earlier.carried()
    }
  }

  // Nor does it give any other week something to write.
  claim every other: WeekNumber {
    other == braid.morning.week or identical(@save(other), (old self).save(other))
  }

  edit save = @saves[braid.morning.week - 1]
  if not save.week.keep(braid, seen) { return false }
  save.is_changed = true
  true
}
