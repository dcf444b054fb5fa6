// Sets up the browser's storage. The keys and texts are spelled out apart from the page's own.
import json
import test_tabs { BrowserTab, open_tab }
import ../rules/cast { Thing }
import ../rules/mornings { Morning }

pub fn week_key(week: Int) -> Text {
  if week == 1 { "week" } else { "week-{week}" }
}

// What the browser has stored for a player who has made just this braid.
pub fn week_text(morning: Morning, carried: [Thing]) -> Text {
  names = carried.map(thing => "\"{thing.name}\"").join(",")
  week = `{"today":"DAY","days":[["DAY",{"carried":[NAMES]}]]}`
  week.replace("DAY", morning.day.name).replace("NAMES", names)
}

// A save from before there were 40 weeks, with two hearts on Monday and Friday's gold star. It
// can't be read if Monday's thing is unknown, as a dragon is.
pub fn old_week_text(mondays_thing: Str) -> Text {
  `{"today":"friday","days":[["monday",{"carried":["THING"],"best":2}],["friday",{"carried":["whale"],"best":4}]]}`.replace(
    "THING",
    mondays_thing,
  )
}

// Opens the page on a saved braid, which is quicker than clicking through it.
pub fn open_with_braid(morning: Morning, carried: [Thing]) -> BrowserTab {
  tab = open_tab("/")
  tab.store(:local, week_key(morning.week), week_text(morning, carried))

  // Week 1 is left as it was saved before there were others.
  if morning.week > 1 { tab.store(:local, "morning", json.encode(morning)) }
  tab
}

// Loads the page with just this text as week 1's save, whether or not it can be read.
pub fn open_with_week_text(text: Str) -> BrowserTab {
  tab = open_tab("/")
  tab.store(:local, "week", text)
  tab.reload()
  tab
}

const storage_size = 5 * 1024 * 1024

// Fills the browser's real storage until just `room` more characters fit. Unlike set_storage_full,
// this still lets a text be replaced by one that's no longer. It moves a test to Chromium.
// Call it before any change of morning, at which Stet stores a key of its own that tests can't see.
pub fn fill_storage(tab: BrowserTab, room: Int = 0) {
  make_room(tab)
  used = tab.stored_keys(:local).sum(key => key.size + (tab.stored(:local, key) else "").size)
  tab.store(:local, "filler", "x".repeat(storage_size - used - "filler".size - room))
}

pub fn make_room(tab: BrowserTab) { tab.store(:local, "filler", none) }
