// Keeps the year's braids in the browser. A storage.slot's key is fixed, so the
// weeks are read and written by hand, in the way that a slot would do it.
import json
import ./rules/braid { Braid }
import ./rules/mornings { WeekNumber, all_weeks }
import ./rules/year { Year }

pub var year = stored_year()

fn stored_year() -> Year {
  var found = Year()
  for week in all_weeks { found.take_in(week, Storage.get(:local, key_for(week))) }
  found
}

// Week 1 is where it was when there was no other.
fn key_for(week: WeekNumber) -> Text {
  if week == 1 { "week" } else { "week-{week}" }
}

expect Set.of(all_weeks.map(key_for)).size == 40

pub live has_failed = all_weeks.any(week => @year.save(week).is_changed)

// Takes in what other tabs have saved, and returns whether there was anything. A week that they've
// left alone keeps any crossings that there was no room for.
pub fn read_again() -> Bool {
  var has_news = false
  for week in all_weeks {
    text = Storage.get(:local, key_for(week))
    if text == @year.save(week).text { continue }
    @year.take_in(week, text)
    has_news = true
  }

  has_news
}

// Returns false if another tab has changed the braid since it was `seen`.
pub fn keep(braid: Braid, seen: Braid) -> Bool {
  _ = read_again()
  if not @year.keep(braid, seen) { return false }
  write_changes()
  true
}

// Brings this tab up to date, and tries again to save whatever there was no room for.
pub fn catch_up() {
  _ = read_again()
  write_changes()
}

fn write_changes() {
  for week in all_weeks {
    save = @year.save(week)
    if not save.is_changed { continue }
    if save.is_unreadable { _ = Storage.set(:local, "{key_for(week)}.unread", save.text) }
    text = json.encode(save.week)
    if Storage.set(:local, key_for(week), text) { @year.take_in(week, text) }
  }
}
