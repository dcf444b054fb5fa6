import test_tabs { BrowserTab, wait }
import ./rules/cast { Thing }

// Carries each thing in turn, and waits for the cards to settle.
pub fn carry(tab: BrowserTab, things: [Thing]) {
  for thing in things {
    tab.click("Carry the {thing.noun}")
    wait(1s)
  }
}
