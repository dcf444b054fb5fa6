// Keeps the year's braids and the present morning in the browser. A storage.slot's key is fixed, so
// the weeks are read and written by hand, in the way that a slot would do it.
import json
import storage
import ./game
import ./rules/braid { Braid }
import ./rules/mornings { Morning, WeekNumber, all_weeks }
import ./rules/year { Year }

pub var year = stored_year()

fn stored_year() -> Year {
  var found = Year()
  for week in all_weeks { found.take_in(week, Storage.get(:local, key_for(week))) }
  found
}

// Week 1 is where it was when there was no other.
fn key_for(week: WeekNumber) -> Text {
  if week == 1 { "week" } else { "week-{week}" }
}

expect Set.of(all_weeks.map(key_for)).size == 40

// This is saved apart from the weeks, so that turning to an unreadable one doesn't replace it. All
// tabs show the same morning, so another may change it.
live morning_slot = storage.slot<Morning?>(
  "morning",
  none,
  shows_notice: false,
  on.outside_change: game.look_afresh(),
)

pub live present_morning = @morning_slot.value else Morning(1, @year.save(1).in_tab.legacy_day)

pub live has_failed =
  @morning_slot.has_failed or all_weeks.any(week => @year.save(week).is_waiting())

// What other tabs have saved since this one last read the weeks, and what that has cost it.
pub data News {
  has_any: Bool = false,
  // The waiting mornings where another tab's braid has taken the place of this tab's.
  overtaken: List<Morning> = [],
  // The morning whose new braid wasn't kept, as the player hadn't seen the one that it would
  // replace.
  refused: Morning? = none,
}

// Takes in what other tabs have saved, and keeps whatever is still waiting for room.
pub fn read_weeks_again() -> News {
  var news = News {}
  for week in all_weeks {
    text = Storage.get(:local, key_for(week))
    if text == @year.save(week).text { continue }
    for day in @year.take_in(week, text) { news.overtaken.push(Morning(week, day)) }
    news.has_any = true
  }

  news
}

// Saves the braid in place of `seen`, unless another tab has changed that one, and tries again to
// save whatever there was no room for.
pub fn keep(braid: Braid, seen: Braid) -> News {
  @morning_slot.read_again()
  if @morning_slot.has_failed { @morning_slot.set(@present_morning) }
  var news = read_weeks_again()
  if @year.keep(braid, seen) { write_waiting_weeks() } else { news.refused = seen.morning }
  news
}

// Saves the morning as the present one, and tries again to save whatever there was no room for.
pub fn turn_to(morning: Morning) -> News {
  @morning_slot.set(morning)
  news = read_weeks_again()
  write_waiting_weeks()
  news
}

fn write_waiting_weeks() {
  for week in all_weeks {
    save = @year.save(week)
    if not save.is_waiting() { continue }
    if save.is_unreadable and not keep_copy("{key_for(week)}.unread", save.text) { continue }
    text = json.encode(save.in_tab)

    // A tab doesn't hear its own write. Taking it in makes it the stored copy, so that the week
    // stops waiting, is no longer unreadable, and isn't later taken for another tab's.
    if Storage.set(:local, key_for(week), text) { @year.take_in(week, text) }
  }
}

// Returns false if there's no room. An older copy may be the only one of its text too, so that
// first moves to a key with a number.
fn keep_copy(key: Str, text: Text?) -> Bool {
  older = Storage.get(:local, key)
  if older == text { return true }
  if older is not none {
    var number = 1
    while Storage.get(:local, "{key}-{number}") is some(taken) and taken != older { number += 1 }
    if not Storage.set(:local, "{key}-{number}", older) { return false }
  }

  Storage.set(:local, key, text)
}
