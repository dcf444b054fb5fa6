// What becomes of braids and prizes when the browser has no room for them.
import json
import test_tabs { BrowserTab, css, open_tab, wait }
import ./helpers {
  carry, expect_charms, fill_storage, go_to, lost_week, make_room, monday, neat_monday, not_saved,
  open_saved, open_stored, prize_on, saved_week, toasts_in, week_key, week_with,
}
import ./rules/cast { Thing }
import ./rules/mornings { Morning }
import ./rules/year { Save }

with test_tabs

fn tab_with_a_waiting_star() -> BrowserTab {
  tab = open_tab("/")
  fill_storage(tab)
  carry(tab, neat_monday)
  expect prize_on(tab, :monday) == "a gold star" and tab.texts(css(".alert")) == [not_saved]
  make_room(tab)
  tab
}

test "a gold star that's waiting for room outlasts another tab's morning, and is then saved" {
  set_time_limit(120s)
  first = tab_with_a_waiting_star()
  second = open_tab("/")
  second.click("Tuesday")
  carry(second, [:cat])
  expect first.attribute("Tuesday", "aria-pressed") == "true"
  expect_charms(first, [:cat])
  expect prize_on(first, :monday) == "a gold star" and first.texts(css(".alert")) == [not_saved]

  first.click("Monday")
  expect_charms(first, neat_monday)
  expect first.count(css(".alert")) == 0
  first.reload()
  expect_charms(first, neat_monday)
  expect prize_on(first, :monday) == "a gold star"
  first.click("Tuesday")
  expect_charms(first, [:cat])
}

const changed_here = "This braid has been changed in another tab, so here it is as it stands."

test "another tab's braid of that same morning stands, and the waiting star is kept" {
  set_time_limit(120s)
  first = tab_with_a_waiting_star()
  carry(open_tab("/"), [:goose])
  expect_charms(first, [:goose])
  expect first.is_visible(changed_here)
  expect prize_on(first, :monday) == "a gold star" and first.texts(css(".alert")) == [not_saved]

  first.click("Tuesday")
  first.reload()
  first.click("Monday")
  expect_charms(first, [:goose])
  expect prize_on(first, :monday) == "a gold star"
}

// A tab whose Monday is waiting with the gold braid, made without moving to Chromium.
fn waiting_tab() -> BrowserTab {
  tab = open_saved(monday, neat_monday[..14])
  tab.set_storage_full(true)
  carry(tab, neat_monday[14..])
  tab.set_storage_full(false)
  tab
}

test "a hidden tab says so once, and still says so when the player comes back to it" {
  first = waiting_tab()
  first.hide()
  carry(open_tab("/"), [:kettle])
  open_tab("/").click("Undo")
  wait(1m)
  first.show()
  expect toasts_in(first) == [changed_here]

  // Now that it's in sight, it says so of the next change too, and that message goes by itself.
  first.click("Dismiss")
  carry(open_tab("/"), [:kettle])
  expect toasts_in(first) == [changed_here]
  wait(6s)
  expect toasts_in(first).is_empty()
}

test "a tab that's showing some other braid says which one was changed" {
  first = waiting_tab()
  first.set_storage_full(true)
  first.click("Tuesday")
  first.set_storage_full(false)
  carry(open_tab("/"), [:kettle])
  expect first.is_visible("Your braid for week 1’s Monday has been changed in another tab.")
  expect not first.is_visible(changed_here)
}

test "a waiting tab that slept through another's braid says so once, and keeps its star" {
  tab = waiting_tab()
  tab.store(:local, "week", saved_week(monday, [:goose]), is_heard: false)
  tab.click(each("Undo", "Monday"))
  expect_charms(tab, [:goose])
  expect toasts_in(tab) == [changed_here]
  tab.click("Tuesday")
  tab.reload()
  expect prize_on(tab, :monday) == "a gold star"
}

test "a waiting morning outlasts its week's save being removed or spoiled" {
  tab = waiting_tab()
  tab.store(:local, "week", each(none, some("\{")))
  expect tab.is_visible(not_saved) and not tab.is_visible(changed_here)
  tab.click("Monday")
  tab.reload()
  expect_charms(tab, neat_monday)
  expect prize_on(tab, :monday) == "a gold star"
}

test "an unreadable week plays on unsaved until there's room for its copy" {
  set_time_limit(120s)
  old_text = week_with("dragon")
  tab = open_stored(old_text)
  fill_storage(tab)
  tab.reload()
  carry(tab, [:ladder])
  expect_charms(tab, [:ladder])
  expect tab.stored(:local, "week") == old_text
  expect tab.texts(css(".alert")) == [lost_week, not_saved]

  make_room(tab)
  carry(tab, [:lighthouse])
  expect tab.count(css(".alert")) == 0 and tab.stored(:local, "week.unread") == old_text
  tab.reload()
  expect_charms(tab, [:ladder, :lighthouse])
}

fn stored_texts(tab: BrowserTab) -> List<Text> {
  tab.stored_keys(:local).filter(key => key != "filler").filter_map(key => tab.stored(:local, key))
}

test "however much room there is, no unreadable text is lost, and no other week is held up" {
  set_time_limit(5m)
  (spoiled, sound) = each((monday, Morning(7, :monday)), (Morning(7, :monday), monday))
  key = week_key(spoiled.week)

  // One is shorter than the save that replaces it, and the other is longer.
  old_text = "\{".repeat(each(1, 300))
  copy_size = "{key}.unread".size + old_text.size
  room = each(0, copy_size - 1, copy_size, 1000)

  // The week may have been unreadable once before.
  earlier: List<Text> = each([], ["[".repeat(400)])

  tab = open_tab("/")
  tab.store(:local, "morning", json.encode(spoiled))
  tab.store(
    :local,
    week_key(sound.week),
    `{"today":"monday","days":[["monday",{"carried":["goose","goose"],"best":0}]]}`,
  )
  tab.store(:local, key, old_text)
  for text in earlier { tab.store(:local, "{key}.unread", text) }
  fill_storage(tab, room: room)
  carry(tab, [:goose])
  expect_charms(tab, [:goose])
  expect (earlier + [old_text]).all(text => stored_texts(tab).has(text))
  is_replaced = tab.stored(:local, key) != old_text
  expect tab.texts(css(".alert")) == if is_replaced { [] } else { [lost_week, not_saved] }
  if room == 1000 { expect is_replaced }

  // An undo needs no room.
  go_to(tab, sound)
  tab.click("Undo")
  expect Save(tab.stored(:local, week_key(sound.week))).week.braid(sound).carried() == [Thing.goose]

  make_room(tab)
  go_to(tab, spoiled)
  expect tab.count(css(".alert")) == 0 and tab.stored(:local, "{key}.unread") == old_text
  expect (earlier + [old_text]).all(text => stored_texts(tab).count(other => other == text) == 1)
  tab.reload()
  expect_charms(tab, [:goose])
}
