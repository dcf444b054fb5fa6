// What a player does on the page, and what she sees there.
import test_tabs { BrowserTab, css, wait }
import ../rules/cast { Thing }
import ../rules/mornings { Morning, Weekday }

// Carries each thing in turn, and waits for the cards to settle.
pub fn carry(tab: BrowserTab, things: [Thing]) {
  for thing in things {
    tab.click("Carry the {thing.noun}")
    wait(1s)
  }
}

pub fn go_by_calendar(tab: BrowserTab, morning: Morning) {
  tab.click(css("nav .week"))
  tab.click("Week {morning.week}, {morning.day.label}")
}

// The bar is quicker, but has only the week that's showing.
pub fn go_by_bar_or_calendar(tab: BrowserTab, morning: Morning) {
  if tab.is_visible("Week {morning.week}") {
    tab.click(morning.day.label)
  } else {
    go_by_calendar(tab, morning)
  }
}

// The selector for a crossing's charm, counting from 1.
pub fn charm(number: Int) -> Text { ":not(.charm){" + .charm".repeat(number)}" }

pub fn expect_charms(tab: BrowserTab, carried: [Thing]) {
  expect tab.count(css(".charm")) == carried.size
  for i, thing in carried {
    expect tab.count(css("{charm(i + 1)} [data-thing={thing.name}]")) == 1
  }
}

pub fn prize_on(tab: BrowserTab, day: Weekday) -> Text? {
  tab.attribute(css("#prize-{day.name}"), "aria-label")
}

pub fn toasts_in(tab: BrowserTab) -> List<Text> {
  tab.texts(css("[data-kind=info]")).map(text => text.replace(" ×", ""))
}

pub fn scrolled_by(tab: BrowserTab) -> F64 { -tab.bounding_box(css(".page")).y }

// The page's two warnings about saves.
pub const not_saved = "Your changes couldn’t be saved on this device."
pub const lost_week = "Your saved braids couldn’t be read, so the week starts afresh."
