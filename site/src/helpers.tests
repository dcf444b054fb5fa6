import test_tabs { BrowserTab, open_tab, wait }
import ./rules/braid { Braid }
import ./rules/cast { Thing }
import ./rules/mornings { Morning }

// Carries each thing in turn, and waits for the cards to settle.
pub fn carry(tab: BrowserTab, things: [Thing]) {
  for thing in things {
    tab.click("Carry the {thing.noun}")
    wait(1s)
  }
}

// What the browser has stored for a player who has made just this braid.
pub fn saved_week(morning: Morning, carried: [Thing]) -> Text {
  names = carried.map(thing => "\"{thing.name}\"").join(",")
  week = `{"today":"DAY","days":[["DAY",{"carried":[NAMES]}]]}`
  week.replace("DAY", morning.name).replace("NAMES", names)
}

// Opens the page on a saved braid, which is quicker than clicking through it.
pub fn open_saved(morning: Morning, carried: [Thing]) -> BrowserTab {
  tab = open_tab("/")
  tab.store(:local, "week", saved_week(morning, carried))
  tab
}

// Ends all three of Monday's tales happily, with no twists.
pub const neat_monday: List<Thing> = [
  :ladder, :lighthouse, :cloud, :sheep, :cloud, :star, :honeypot, :whale, :honeypot, :goose,
  :honeypot, :goose, :cloud, :kettle, :owl,
]

// Any number picks one of the things that can be carried now.
pub fn picked(braid: Braid, pick: u8) -> Thing {
  choices = braid.left.things + braid.right.things
  choices[Int(pick) % choices.size]
}

pub fn played(morning: Morning, picks: [u8]) -> Braid {
  var braid = Braid(morning)
  for pick in picks { expect braid.cross(picked(braid, pick)) }
  braid
}

// A braid that wins the morning's gold star.
pub fn well_played(morning: Morning) -> Braid {
  carried: List<Thing> = match morning {
    :monday => neat_monday
    :tuesday => [
      :cat, :kettle, :goose, :owl, :octopus, :cat, :cloud, :lighthouse, :honeypot, :star, :whale,
      :ladder, :kettle, :honeypot, :cloud,
    ]
    :wednesday => [
      :star, :goose, :whale, :owl, :honeypot, :lighthouse, :cloud, :sheep, :octopus, :cat, :ladder,
      :cloud, :goose, :whale, :kettle,
    ]
    :thursday => [
      :owl, :honeypot, :octopus, :cloud, :sheep, :kettle, :cat, :goose, :cloud, :sheep, :ladder,
      :cat, :honeypot, :octopus, :lighthouse,
    ]
    :friday => [
      :ladder, :lighthouse, :owl, :honeypot, :kettle, :cloud, :sheep, :octopus, :cat, :goose, :cat,
      :honeypot, :lighthouse, :cloud, :star,
    ]
  }

  Braid.replay(morning, carried) else panic("refused")
}
