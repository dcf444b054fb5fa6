import test_tabs { BrowserTab, wait }
import ./rules/cast { Thing }

// Carries each thing in turn, and waits for the cards to settle.
pub fn carry(tab: BrowserTab, things: [Thing]) {
  for thing in things {
    tab.click("Carry the {thing.noun}")
    wait(1s)
  }
}

// Ends all three of Monday's tales happily, with no twists.
pub const neat_monday: List<Thing> = [
  :ladder, :lighthouse, :cloud, :sheep, :cloud, :star, :honeypot, :whale, :honeypot, :goose,
  :honeypot, :goose, :cloud, :kettle, :owl,
]
