import test_tabs { BrowserTab, open_tab, wait }
import ./rules/braid { Braid }
import ./rules/cast { Thing }
import ./rules/mornings { Morning }

// Carries each thing in turn, and waits for the cards to settle.
pub fn carry(tab: BrowserTab, things: [Thing]) {
  for thing in things {
    tab.click("Carry the {thing.noun}")
    wait(1s)
  }
}

// Opens the page on a saved braid, which is quicker than clicking through it.
pub fn open_saved(morning: Morning, carried: [Thing]) -> BrowserTab {
  names = carried.map(thing => "\"{thing.name}\"").join(",")
  week = `{"today":"DAY","days":[["DAY",{"carried":[NAMES]}]]}`
  tab = open_tab("/")
  tab.store(:local, "week", week.replace("DAY", morning.name).replace("NAMES", names))
  tab
}

// Ends all three of Monday's tales happily, with no twists.
pub const neat_monday: List<Thing> = [
  :ladder, :lighthouse, :cloud, :sheep, :cloud, :star, :honeypot, :whale, :honeypot, :goose,
  :honeypot, :goose, :cloud, :kettle, :owl,
]

// Any number picks one of the things that can be carried now.
pub fn picked(braid: Braid, pick: u8) -> Thing {
  choices = braid.left.things + braid.right.things
  choices[Int(pick) % choices.size]
}

pub fn played(morning: Morning, picks: [u8]) -> Braid {
  var braid = Braid(morning)
  for pick in picks { expect braid.cross(picked(braid, pick)) }
  braid
}
