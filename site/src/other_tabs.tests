// How a tab keeps up with what others save, case by case. two_tabs.tests plays them at random, and
// sharing.tests has what they may do to a friend's braid.
import test_tabs { BrowserTab, css, open_tab, wait }
import ./helpers/braids { monday, neat_monday }
import ./helpers/playing { carry, expect_charms, not_saved, prize_on, toasts_in }
import ./helpers/stored { fill_storage, make_room, open_with_braid, week_text }
import ./rules/cast { Thing }
import ./rules/mornings { Morning }

with test_tabs

test "two tabs take turns at the same braid" {
  (first, second) = (open_tab("/"), open_tab("/"))
  first.click("Carry the ladder")
  second.click("Carry the whale")
  wait(1s)
  expect first.count(css(".charm")) == 2 and second.count(css(".charm")) == 2
}

test "a hint goes when another tab makes a crossing" {
  (first, second) = (open_tab("/"), open_tab("/"))
  first.click("Hint")
  expect first.count(css(".hinted")) == 1
  carry(second, [:goose])
  expect first.count(css(".hinted")) == 0
}

test "all tabs show the same morning, and a hint doesn't follow them there" {
  (first, second) = (open_tab("/"), open_tab("/"))
  first.click("Hint")
  second.click("Tuesday")
  expect first.attribute("Tuesday", "aria-pressed") == "true" and first.count(css(".hinted")) == 0
}

test "whatever is pressed in a sleeping tab, it wakes to the braid that's saved" {
  set_time_limit(120s)

  // The other tab has gone on, gone back, gone another way or finished.
  newer =
    each(neat_monday[..13], neat_monday[..1], [Thing.ladder, Thing.whale][..], neat_monday[..])
  presses =
    each(["Carry the owl"][..], ["Undo"][..], ["Start over", "Comb it out"][..], ["Monday"][..])
  tab = open_with_braid(monday, neat_monday[..2])
  tab.store(:local, "week", week_text(monday, newer), is_heard: false)
  for label in presses { tab.click(label) }
  expect_charms(tab, newer)
  expect tab.has_text(css("body"), "changed in another tab") == (presses[0] != "Monday")
  wait(1s)
  tab.reload()
  expect_charms(tab, newer)
  expect tab.texts(css(".count")) == ["{newer.size} of 15 crossings · 0 twists"]
}

test "a sleeping tab's crossing is refused in a later week, and erases no other week" {
  morning = Morning(2, :monday)
  tab = open_with_braid(morning, [:goose])
  elsewhere = week_text(monday, [:whale])
  tab.store(:local, "week", elsewhere, is_heard: false)
  tab.store(:local, "week-2", week_text(morning, [:goose; 3]), is_heard: false)
  carry(tab, [:whale])
  expect tab.has_text(css("body"), "changed in another tab")
  expect_charms(tab, [:goose; 3])
  carry(tab, [:whale])
  expect_charms(tab, [:goose, :goose, :goose, :whale])
  expect tab.stored(:local, "week") == elsewhere
}

const changed_here = "This braid has been changed in another tab, so here it is as it stands."

// A tab whose Monday has won the gold star while the real storage was full. There's room again now.
fn star_waiting_in_chromium() -> BrowserTab {
  tab = open_tab("/")
  fill_storage(tab)
  carry(tab, neat_monday)
  expect prize_on(tab, :monday) == "a gold star" and tab.texts(css(".alert")) == [not_saved]
  make_room(tab)
  tab
}

// The same, but quicker. Only the last crossing is waiting, and the storage was only said to be
// full.
fn star_waiting_in_simulated_browser() -> BrowserTab {
  tab = open_with_braid(monday, neat_monday[..14])
  tab.set_storage_full(true)
  carry(tab, neat_monday[14..])
  tab.set_storage_full(false)
  tab
}

test "a gold star that's waiting for room outlasts another tab's morning, and is then saved" {
  set_time_limit(120s)
  first = star_waiting_in_chromium()
  second = open_tab("/")
  second.click("Tuesday")
  carry(second, [:cat])
  expect first.attribute("Tuesday", "aria-pressed") == "true"
  expect_charms(first, [:cat])
  expect prize_on(first, :monday) == "a gold star" and first.texts(css(".alert")) == [not_saved]

  first.click("Monday")
  expect_charms(first, neat_monday)
  expect first.count(css(".alert")) == 0
  first.reload()
  expect_charms(first, neat_monday)
  expect prize_on(first, :monday) == "a gold star"
  first.click("Tuesday")
  expect_charms(first, [:cat])
}

test "another tab's braid of a waiting morning stands, and the waiting star is kept" {
  set_time_limit(120s)
  first = star_waiting_in_chromium()
  carry(open_tab("/"), [:goose])
  expect_charms(first, [:goose])
  expect first.is_visible(changed_here)
  expect prize_on(first, :monday) == "a gold star" and first.texts(css(".alert")) == [not_saved]

  first.click("Tuesday")
  first.reload()
  first.click("Monday")
  expect_charms(first, [:goose])
  expect prize_on(first, :monday) == "a gold star"
}

test "a hidden tab says once that its braid was changed, and still does when the player is back" {
  first = star_waiting_in_simulated_browser()
  first.hide()
  carry(open_tab("/"), [:kettle])
  open_tab("/").click("Undo")
  wait(1m)
  first.show()
  expect toasts_in(first) == [changed_here]

  // Now that it's in sight, it says so of the next change too, and that message goes by itself.
  first.click("Dismiss")
  carry(open_tab("/"), [:kettle])
  expect toasts_in(first) == [changed_here]
  wait(6s)
  expect toasts_in(first).is_empty()
}

test "a tab that's showing some other braid says which one was changed" {
  first = star_waiting_in_simulated_browser()
  first.set_storage_full(true)
  first.click("Tuesday")
  first.set_storage_full(false)
  carry(open_tab("/"), [:kettle])
  expect first.is_visible("Your braid for week 1’s Monday has been changed in another tab.")
  expect not first.is_visible(changed_here)
}

test "a waiting tab that slept through another's braid says so once, and keeps its star" {
  tab = star_waiting_in_simulated_browser()
  tab.store(:local, "week", week_text(monday, [:goose]), is_heard: false)
  tab.click(each("Undo", "Monday"))
  expect_charms(tab, [:goose])
  expect toasts_in(tab) == [changed_here]
  tab.click("Tuesday")
  tab.reload()
  expect prize_on(tab, :monday) == "a gold star"
}

test "a crossing is kept if another tab has saved the very braid that was waiting, with a message" {
  tab = open_tab("/")
  tab.set_storage_full(true)
  carry(tab, [:ladder])
  tab.set_storage_full(false)
  tab.store(:local, "week", week_text(monday, [:ladder]), is_heard: false)
  tab.click("Carry the whale")
  expect toasts_in(tab) == [changed_here] and tab.attribute(css("#tales"), "data-crossing") is none
  tab.reload()
  expect_charms(tab, [:ladder, :whale])
}

test "a waiting morning outlasts its week's save being removed or spoiled" {
  tab = star_waiting_in_simulated_browser()
  tab.store(:local, "week", each(none, some("\{")))
  expect tab.is_visible(not_saved) and not tab.is_visible(changed_here)
  tab.click("Monday")
  tab.reload()
  expect_charms(tab, neat_monday)
  expect prize_on(tab, :monday) == "a gold star"
}
