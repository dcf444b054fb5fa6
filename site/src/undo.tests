// What Undo takes back.
import test_tabs { css, open_tab }
import ./helpers/braids { first_week, well_played }
import ./helpers/playing { carry, prize_on }
import ./helpers/stored { open_with_braid }

with test_tabs

test "undo takes back one crossing, even while the cards are sliding" {
  tab = open_tab("/")
  expect tab.is_disabled("Undo")
  carry(tab, [:ladder])
  before = tab.texts(css(".tale"))
  tab.click("Carry the owl")
  expect tab.texts(css(".count")) == ["2 of 15 crossings · 1 twist"]
  tab.click("Undo")
  expect tab.texts(css(".tale")) == before
  carry(tab, [:whale])
  expect tab.texts(css(".count")) == ["2 of 15 crossings · 0 twists"]
}

test "undo retraces any morning's braid, and spares its prize" {
  set_time_limit(120s)
  morning = each(first_week)
  tab = open_with_braid(morning, [])
  var shown = List<List<Text>>()
  for thing in well_played(morning).carried() {
    shown.push(tab.texts(css(".tale")))
    carry(tab, [thing])
  }

  for cards in reverse shown {
    tab.click("Undo")
    expect tab.texts(css(".tale")) == cards
  }

  expect prize_on(tab, morning.day) == "a gold star"
}
