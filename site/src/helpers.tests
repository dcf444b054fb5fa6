import json
import test_tabs { BrowserTab, css, open_tab, wait }
import ./rules/braid { Braid }
import ./rules/cast { Tale, Thing }
import ./rules/gold { gold_braids }
import ./rules/mornings { Morning, Weekday }

// The mornings of week 1.
pub const monday = Morning(1, :monday)
pub const tuesday = Morning(1, :tuesday)
pub const wednesday = Morning(1, :wednesday)
pub const thursday = Morning(1, :thursday)
pub const friday = Morning(1, :friday)
pub const first_week = [monday, tuesday, wednesday, thursday, friday]

// Page tests are too slow to try the whole year, so they add a day from each of five later weeks.
pub const some_mornings = first_week[..] + [
  Morning(2, :monday), Morning(11, :tuesday), Morning(23, :wednesday), Morning(34, :thursday),
  Morning(40, :friday),
]

// For tests of two tabs. With two mornings in one week and one in another, the tabs often meet.
pub const in_play = [monday, tuesday, Morning(2, :monday)]

// Carries each thing in turn, and waits for the cards to settle.
pub fn carry(tab: BrowserTab, things: [Thing]) {
  for thing in things {
    tab.click("Carry the {thing.noun}")
    wait(1s)
  }
}

// Goes to the morning by way of the calendar.
pub fn turn_to(tab: BrowserTab, morning: Morning) {
  tab.click(css("nav .week"))
  tab.click("Week {morning.week}, {morning.day.label}")
}

// Goes by way of the bar if it can, which is quicker.
pub fn go_to(tab: BrowserTab, morning: Morning) {
  if tab.is_visible("Week {morning.week}") {
    tab.click(morning.day.label)
  } else {
    turn_to(tab, morning)
  }
}

// What the browser has stored for a player who has made just this braid.
pub fn saved_week(morning: Morning, carried: [Thing]) -> Text {
  names = carried.map(thing => "\"{thing.name}\"").join(",")
  week = `{"today":"DAY","days":[["DAY",{"carried":[NAMES]}]]}`
  week.replace("DAY", morning.day.name).replace("NAMES", names)
}

// Opens the page on a saved braid, which is quicker than clicking through it.
pub fn open_saved(morning: Morning, carried: [Thing]) -> BrowserTab {
  tab = open_tab("/")
  tab.store(:local, week_key(morning.week), saved_week(morning, carried))

  // Week 1 is left as it was saved before there were others.
  if morning.week > 1 { tab.store(:local, "morning", json.encode(morning)) }
  tab
}

pub fn week_key(week: Int) -> Text {
  if week == 1 { "week" } else { "week-{week}" }
}

// Ends all three of Monday's tales happily, with no twists.
pub const neat_monday: List<Thing> = [
  :ladder, :lighthouse, :cloud, :sheep, :cloud, :star, :honeypot, :whale, :honeypot, :goose,
  :honeypot, :goose, :cloud, :kettle, :owl,
]

pub fn replayed(morning: Morning, carried: [Thing]) -> Braid {
  Braid.replay(morning, carried) else panic("refused")
}

// Any number picks one of the things that can be carried now.
pub fn picked(braid: Braid, pick: u8) -> Thing {
  choices = braid.left.things + braid.right.things
  choices[Int(pick) % choices.size]
}

pub fn played(morning: Morning, picks: [u8]) -> Braid {
  var braid = Braid(morning)
  for pick in picks { expect braid.cross(picked(braid, pick)) }
  braid
}

// She never twists, and carries whatever leaves the fewest troubles, or the first such on the
// cards.
pub fn hastily_played(morning: Morning) -> Braid {
  var braid = Braid(morning)
  while not braid.is_done() {
    tried = (braid.left.things + braid.right.things).map(thing => {
      var next = copy braid
      expect next.cross(thing)
      next
    })

    neat = tried.filter(next => next.twists() == 0)
    fewest = neat.map(troubles_left).min()
    braid = neat.first_where(next => troubles_left(next) == fewest) else panic("stuck")
  }

  braid
}

fn troubles_left(braid: Braid) -> Int { Tale.all.sum(tale => braid.strand(tale).troubles.size) }

// A braid that wins the morning's gold star.
pub fn well_played(morning: Morning) -> Braid { replayed(morning, gold_braids[morning.index()]) }

pub fn expect_charms(tab: BrowserTab, carried: [Thing]) {
  expect tab.count(css(".charm")) == carried.size
  for i, thing in carried {
    expect tab.count(css("{charm(i + 1)} [data-thing={thing.name}]")) == 1
  }
}

pub const not_saved = "Your changes couldn’t be saved on this device."

// Fills the browser's real storage until just `room` more characters fit. Unlike set_storage_full,
// this still lets a text be replaced by one that's no longer. It moves a test to Chromium.
// Call it before any change of morning, at which Stet stores a key of its own that tests can't see.
pub fn fill_storage(tab: BrowserTab, room: Int = 0) {
  make_room(tab)
  used = tab.stored_keys(:local).sum(key => key.size + (tab.stored(:local, key) else "").size)
  tab.store(:local, "filler", "x".repeat(storage_size - used - "filler".size - room))
}

const storage_size = 5 * 1024 * 1024

pub fn make_room(tab: BrowserTab) { tab.store(:local, "filler", none) }

pub fn prize_on(tab: BrowserTab, day: Weekday) -> Text? {
  tab.attribute(css("#prize-{day.name}"), "aria-label")
}

pub fn toasts_in(tab: BrowserTab) -> List<Text> {
  tab.texts(css("[data-kind=info]")).map(text => text.replace(" ×", ""))
}

// A friend's Friday, which opens on the sea's tale. It's spelled as week 1's links always were.
pub const friends_friday = "friday-ladder-lighthouse-cloud-sheep-kettle-owl-honeypot-octopus-star-lighthouse-cloud-cat-goose-cat-honeypot"
pub const friends_link = "/?braid={friends_friday}"

// The things are read here, and not by the page's own link.decode.
pub const friends_things: List<Thing> = friends_friday.split('-')
  .list()[1..]
  .map(name => Thing.from_name(name) else panic("no such thing"))

pub fn charm(number: Int) -> Text { ":not(.charm){" + .charm".repeat(number)}" }

pub fn scrolled_by(tab: BrowserTab) -> F64 { -tab.bounding_box(css(".page")).y }

pub const lost_week = "Your saved braids couldn’t be read, so the week starts afresh."

pub fn open_stored(week: Str) -> BrowserTab {
  tab = open_tab("/")
  tab.store(:local, "week", week)
  tab.reload()
  tab
}

pub fn week_with(mondays_thing: Str) -> Text {
  `{"today":"friday","days":[["monday",{"carried":["THING"],"best":2}],["friday",{"carried":["whale"],"best":4}]]}`.replace(
    "THING",
    mondays_thing,
  )
}
