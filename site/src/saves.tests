// What becomes of braids and prizes when the browser has no room for them.
import json
import test_tabs { BrowserTab, css, open_tab, wait }
import ./helpers/braids { monday, neat_monday }
import ./helpers/playing {
  carry, expect_charms, go_by_bar_or_calendar, lost_week, not_saved, prize_on, toasts_in,
}
import ./helpers/stored {
  fill_storage, make_room, old_week_text, open_with_braid, open_with_week_text, week_key, week_text,
}
import ./rules/cast { Thing }
import ./rules/mornings { Morning }
import ./rules/year { Save }

with test_tabs

// A tab whose Monday has won the gold star while the real storage was full. There's room again now.
fn star_waiting_in_chromium() -> BrowserTab {
  tab = open_tab("/")
  fill_storage(tab)
  carry(tab, neat_monday)
  expect prize_on(tab, :monday) == "a gold star" and tab.texts(css(".alert")) == [not_saved]
  make_room(tab)
  tab
}

// The same, but quicker. Only the last crossing is waiting, and the storage was only said to be
// full.
fn star_waiting_in_simulated_browser() -> BrowserTab {
  tab = open_with_braid(monday, neat_monday[..14])
  tab.set_storage_full(true)
  carry(tab, neat_monday[14..])
  tab.set_storage_full(false)
  tab
}

test "a gold star that's waiting for room outlasts another tab's morning, and is then saved" {
  set_time_limit(120s)
  first = star_waiting_in_chromium()
  second = open_tab("/")
  second.click("Tuesday")
  carry(second, [:cat])
  expect first.attribute("Tuesday", "aria-pressed") == "true"
  expect_charms(first, [:cat])
  expect prize_on(first, :monday) == "a gold star" and first.texts(css(".alert")) == [not_saved]

  first.click("Monday")
  expect_charms(first, neat_monday)
  expect first.count(css(".alert")) == 0
  first.reload()
  expect_charms(first, neat_monday)
  expect prize_on(first, :monday) == "a gold star"
  first.click("Tuesday")
  expect_charms(first, [:cat])
}

const changed_here = "This braid has been changed in another tab, so here it is as it stands."

test "another tab's braid of that same morning stands, and the waiting star is kept" {
  set_time_limit(120s)
  first = star_waiting_in_chromium()
  carry(open_tab("/"), [:goose])
  expect_charms(first, [:goose])
  expect first.is_visible(changed_here)
  expect prize_on(first, :monday) == "a gold star" and first.texts(css(".alert")) == [not_saved]

  first.click("Tuesday")
  first.reload()
  first.click("Monday")
  expect_charms(first, [:goose])
  expect prize_on(first, :monday) == "a gold star"
}

test "a hidden tab says so once, and still says so when the player comes back to it" {
  first = star_waiting_in_simulated_browser()
  first.hide()
  carry(open_tab("/"), [:kettle])
  open_tab("/").click("Undo")
  wait(1m)
  first.show()
  expect toasts_in(first) == [changed_here]

  // Now that it's in sight, it says so of the next change too, and that message goes by itself.
  first.click("Dismiss")
  carry(open_tab("/"), [:kettle])
  expect toasts_in(first) == [changed_here]
  wait(6s)
  expect toasts_in(first).is_empty()
}

test "a tab that's showing some other braid says which one was changed" {
  first = star_waiting_in_simulated_browser()
  first.set_storage_full(true)
  first.click("Tuesday")
  first.set_storage_full(false)
  carry(open_tab("/"), [:kettle])
  expect first.is_visible("Your braid for week 1’s Monday has been changed in another tab.")
  expect not first.is_visible(changed_here)
}

test "a waiting tab that slept through another's braid says so once, and keeps its star" {
  tab = star_waiting_in_simulated_browser()
  tab.store(:local, "week", week_text(monday, [:goose]), is_heard: false)
  tab.click(each("Undo", "Monday"))
  expect_charms(tab, [:goose])
  expect toasts_in(tab) == [changed_here]
  tab.click("Tuesday")
  tab.reload()
  expect prize_on(tab, :monday) == "a gold star"
}

test "a waiting morning outlasts its week's save being removed or spoiled" {
  tab = star_waiting_in_simulated_browser()
  tab.store(:local, "week", each(none, some("\{")))
  expect tab.is_visible(not_saved) and not tab.is_visible(changed_here)
  tab.click("Monday")
  tab.reload()
  expect_charms(tab, neat_monday)
  expect prize_on(tab, :monday) == "a gold star"
}

test "an unreadable week plays on unsaved until there's room for its copy" {
  set_time_limit(120s)
  old_text = old_week_text("dragon")
  tab = open_with_week_text(old_text)
  fill_storage(tab)
  tab.reload()
  carry(tab, [:ladder])
  expect_charms(tab, [:ladder])
  expect tab.stored(:local, "week") == old_text
  expect tab.texts(css(".alert")) == [lost_week, not_saved]

  make_room(tab)
  carry(tab, [:lighthouse])
  expect tab.count(css(".alert")) == 0 and tab.stored(:local, "week.unread") == old_text
  tab.reload()
  expect_charms(tab, [:ladder, :lighthouse])
}

fn stored_texts(tab: BrowserTab) -> List<Text> {
  tab.stored_keys(:local).filter(key => key != "filler").filter_map(key => tab.stored(:local, key))
}

test "however much room there is, no unreadable text is lost, and no other week is held up" {
  set_time_limit(5m)
  (spoiled, sound) = each((monday, Morning(7, :monday)), (Morning(7, :monday), monday))
  key = week_key(spoiled.week)

  // One is shorter than the save that replaces it, and the other is longer.
  old_text = "\{".repeat(each(1, 300))
  copy_size = "{key}.unread".size + old_text.size
  room = each(0, copy_size - 1, copy_size, 1000)

  // The week may have been unreadable once before.
  earlier: List<Text> = each([], ["[".repeat(400)])

  tab = open_tab("/")
  tab.store(:local, "morning", json.encode(spoiled))
  tab.store(
    :local,
    week_key(sound.week),
    `{"today":"monday","days":[["monday",{"carried":["goose","goose"],"best":0}]]}`,
  )
  tab.store(:local, key, old_text)
  for text in earlier { tab.store(:local, "{key}.unread", text) }
  fill_storage(tab, room: room)
  carry(tab, [:goose])
  expect_charms(tab, [:goose])
  expect (earlier + [old_text]).all(text => stored_texts(tab).has(text))
  is_replaced = tab.stored(:local, key) != old_text
  expect tab.texts(css(".alert")) == if is_replaced { [] } else { [lost_week, not_saved] }
  if room == 1000 { expect is_replaced }

  // An undo needs no room.
  go_by_bar_or_calendar(tab, sound)
  tab.click("Undo")
  expect Save(tab.stored(:local, week_key(sound.week))).week.braid(sound).carried() == [Thing.goose]

  make_room(tab)
  go_by_bar_or_calendar(tab, spoiled)
  expect tab.count(css(".alert")) == 0 and tab.stored(:local, "{key}.unread") == old_text
  expect (earlier + [old_text]).all(text => stored_texts(tab).count(other => other == text) == 1)
  tab.reload()
  expect_charms(tab, [:goose])
}
