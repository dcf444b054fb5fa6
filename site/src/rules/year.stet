// All of a player's braids and prizes. Each week is a save of its own, so one that can't be read
// costs no other.
import json
import ./braid { Braid }
import ./mornings { Morning, WeekNumber, Weekday, all_mornings, week_count }
import ./week { Prize, Week, gold_star, prize_for }

// One week's two copies, the browser's and this tab's.
pub data Save {
  // What was last found in the browser's storage, and the week that was read from it.
  text: Text? = none,
  is_unreadable: Bool = false,
  stored: Week = Week(),
  // The week as this tab has it, with whatever hasn't been saved yet.
  in_tab: Week = Week(),
}

pub fn Save.new(text: Text?) -> Save {
  written = text else return Save {}
  stored = json.try_decode<Week>(written) else return Save { text, is_unreadable: true }
  Save { text, stored, in_tab: stored }
}

pub fn Save.is_waiting(self) -> Bool { Weekday.all.any(day => @in_tab.differs_from(@stored, day)) }

pub type Year { saves: [Save; week_count] }

pub fn Year.new() -> Year { Year { saves: [Save {}; week_count] } }

pub fn Year.save(self, week: WeekNumber) -> read Save { @saves[week - 1] }

// Takes in the text that the browser now has for a week, as Week.take_in does.
pub fn Year.take_in(edit self, week: WeekNumber, text: Text?) -> ignorable List<Weekday> {
  spec was = (old self).save(week)
  claim @save(week).text == text
  claim every day: Weekday {
    @save(week).in_tab.joins(was.in_tab, was.stored, @save(week).stored, day)
  }

  // A prize that's waiting for room is never lost, and goes on waiting until the browser has it.
  claim every day: Weekday {
    now = @save(week)
    prize = was.in_tab.best(day)
    if prize > was.stored.best(day) {
      now.in_tab.best(day) >= prize and (now.is_waiting() or now.stored.best(day) >= prize)
    }
  }

  // Whatever the text is, no other week is touched.
  claim every other: WeekNumber {
    other == week or identical(@save(other), (old self).save(other))
  }

  now = Save(text)
  edit save = @saves[week - 1]
  overtaken = save.in_tab.take_in(save.stored, now.stored)
  save = Save { ..now, in_tab: save.in_tab }
  overtaken
}

pub fn Year.best(self, morning: Morning) -> Prize { @save(morning.week).in_tab.best(morning.day) }

pub fn Year.braid(self, morning: Morning) -> Braid { @save(morning.week).in_tab.braid(morning) }

pub fn Year.is_begun(self, morning: Morning) -> Bool {
  claim result == (0 < @braid(morning).crossings.size < 15)

  braid = @braid(morning)
  not braid.crossings.is_empty() and not braid.is_done()
}

pub fn Year.gold_stars(self) -> Int { all_mornings.count(morning => @best(morning) == gold_star) }

// Keeps a braid in its own week, as Week.keep does.
pub fn Year.keep(edit self, braid: Braid, seen: Braid) -> Bool {
  claim result == ((old self).braid(braid.morning).carried() == seen.carried())
  claim if not result { identical(self, old self) }
  claim if result {
    @best(braid.morning) == max((old self).best(braid.morning), prize_for(braid))
  }

  // It isn't taken for saved, so it's left waiting unless the browser has just that already.
  spec stored = (old self).save(braid.morning.week).stored
  claim identical(@save(braid.morning.week).stored, stored)
  claim if result
      and not @save(braid.morning.week).is_waiting()
      and stored.braid(braid.morning) returns saved {
    saved.carried() == braid.carried() and stored.best(braid.morning.day) == @best(braid.morning)
  }

  claim if result and @braid(braid.morning) returns again { again.carried() == braid.carried() }

  // Playing one morning never changes another's braid or prize.
  claim every other: Morning {
    other == braid.morning or @best(other) == (old self).best(other)
  }

  claim every other: Morning {
    if other != braid.morning
        and @braid(other) returns now
        and (old self).braid(other) returns earlier {
      now.carried() == earlier.carried()
    }
  }

  // Nor does it give any other week something to write.
  claim every other: WeekNumber {
    other == braid.morning.week or identical(@save(other), (old self).save(other))
  }

  @saves[braid.morning.week - 1].in_tab.keep(braid, seen)
}
