// What becomes of braids and prizes when the browser has no room for them.
import test_tabs { BrowserTab, css, open_tab }
import ./helpers { carry, expect_charms, fill_storage, make_room, neat_monday, not_saved, prize_on }

with test_tabs

fn tab_with_a_waiting_star() -> BrowserTab {
  tab = open_tab("/")
  fill_storage(tab)
  carry(tab, neat_monday)
  expect prize_on(tab, :monday) == "a gold star" and tab.texts(css(".alert")) == [not_saved]
  make_room(tab)
  tab
}

test "a gold star that's waiting for room outlasts another tab's morning, and is then saved" {
  set_time_limit(120s)
  first = tab_with_a_waiting_star()
  second = open_tab("/")
  second.click("Tuesday")
  carry(second, [:cat])
  expect first.attribute("Tuesday", "aria-pressed") == "true"
  expect_charms(first, [:cat])
  expect prize_on(first, :monday) == "a gold star" and first.texts(css(".alert")) == [not_saved]

  first.click("Monday")
  expect_charms(first, neat_monday)
  expect first.count(css(".alert")) == 0
  first.reload()
  expect_charms(first, neat_monday)
  expect prize_on(first, :monday) == "a gold star"
  first.click("Tuesday")
  expect_charms(first, [:cat])
}

const changed_here = "This braid has been changed in another tab, so here it is as it stands."

test "another tab's braid of that same morning stands, and the waiting star is kept" {
  set_time_limit(120s)
  first = tab_with_a_waiting_star()
  carry(open_tab("/"), [:goose])
  expect_charms(first, [:goose])
  expect first.is_visible(changed_here)
  expect prize_on(first, :monday) == "a gold star" and first.texts(css(".alert")) == [not_saved]

  first.click("Tuesday")
  first.reload()
  first.click("Monday")
  expect_charms(first, [:goose])
  expect prize_on(first, :monday) == "a gold star"
}
