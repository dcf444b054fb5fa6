// What the page makes of its saves, and what becomes of braids and prizes when the browser has no
// room for them or a week can't be read.
import json
import test_tabs { BrowserTab, css, open_tab }
import ./helpers/braids { monday, neat_monday }
import ./helpers/playing {
  carry, expect_charms, go_by_bar_or_calendar, go_by_calendar, lost_week, not_saved, prize_on,
  toasts_in,
}
import ./helpers/stored {
  fill_storage, make_room, old_week_text, open_with_braid, open_with_week_text, week_key, week_text,
}
import ./rules/cast { Thing }
import ./rules/mornings { Morning }
import ./rules/year { Save }

with test_tabs

test "a save from before there were 40 weeks opens on its own day, until a morning is picked" {
  tab = open_with_week_text(`{"today":"friday","days":[["friday",{"carried":["whale"],"best":4}]]}`)
  carry(tab, [:ladder])
  saved = `{"today":"friday","days":[["friday",{"carried":["whale","ladder"],"best":4}]]}`
  expect tab.stored(:local, "week") == saved and tab.stored(:local, "morning") is none
  tab.reload()
  expect tab.attribute("Friday", "aria-pressed") == "true"
  expect prize_on(tab, :friday) == "a gold star"
  expect_charms(tab, [:whale, :ladder])

  tab.click("Tuesday")
  expect tab.stored(:local, "morning") == `{"week":1,"day":"tuesday"}`
  expect tab.stored(:local, "week") == saved
  tab.reload()
  expect tab.attribute("Tuesday", "aria-pressed") == "true"
}

test "a saved braid that couldn't have been played starts afresh, and keeps its prize" {
  tab = open_tab("/")
  tab.store(:local, "week", `{"days":[["monday",{"carried":["ladder","goose"],"best":2}]]}`)
  tab.reload()
  carry(tab, [:whale])
  expect tab.count(css(".charm")) == 1 and tab.count(css("#prize-monday .won")) == 2
}

test "a page that can't tell which week it was on opens on week 1" {
  tab = open_with_braid(Morning(2, :monday), [:goose, :goose])
  tab.store(:local, "week", week_text(monday, [:whale]))
  expect_charms(tab, [:goose, :goose])
  tab.store(
    :local,
    "morning",
    each("", "\{", `{"week":41,"day":"monday"}`, `{"week":0,"day":"monday"}`),
  )
  tab.reload()
  expect_charms(tab, [:whale])
  expect tab.count(css(".alert")) == 0
}

test "a braid can still be made when there's no room to save it" {
  tab = open_tab("/")
  tab.set_storage_full(true)
  carry(tab, [:ladder, :whale])
  expect tab.count(css(".charm")) == 2
  tab.set_storage_full(false)
  carry(tab, [:goose])
  tab.reload()
  expect tab.count(css(".charm")) == 3
}

test "crossings that there was no room for aren't taken for another tab's" {
  tab = open_with_braid(monday, neat_monday[..1])
  tab.set_storage_full(true)
  carry(tab, neat_monday[1..4])
  tab.click("Undo")
  expect_charms(tab, neat_monday[..3])
  tab.set_storage_full(false)
  carry(tab, neat_monday[3..4])
  tab.reload()
  expect_charms(tab, neat_monday[..4])
}

test "the page says when there's no room, and saves everything once there is" {
  tab = open_tab("/")
  tab.click("Friday")
  tab.set_storage_full(true)
  tab.click("Monday")
  expect tab.texts(css(".alert")) == [not_saved]
  carry(tab, [:ladder])
  expect tab.texts(css(".alert")) == [not_saved]
  expect_charms(tab, [:ladder])

  tab.set_storage_full(false)
  press = each("Carry the whale", "Monday")
  tab.click(press)
  expect tab.count(css(".alert")) == 0
  tab.reload()
  expect tab.attribute("Monday", "aria-pressed") == "true"
  expect_charms(tab, if press == "Monday" { [:ladder] } else { [:ladder, :whale] })
}

test "two waiting weeks and the morning are all saved at the next change of morning" {
  set_time_limit(120s)
  tab = open_tab("/")
  fill_storage(tab)
  carry(tab, [:ladder])
  go_by_calendar(tab, Morning(2, :monday))
  carry(tab, [:goose])
  make_room(tab)
  expect tab.texts(css(".alert")) == [not_saved]

  tab.click("Tuesday")
  expect tab.count(css(".alert")) == 0
  saved = `{"today":"monday","days":[["monday",{"carried":["ladder"],"best":0}]]}`
  expect tab.stored(:local, "week") == saved
  expect tab.stored(:local, "week-2") == saved.replace("ladder", "goose")
  expect tab.stored(:local, "morning") == `{"week":2,"day":"tuesday"}`
}

test "a saved week that can't be read starts afresh" {
  tab = open_tab("/")
  tab.store(:local, "week", each("\{", `{"days":{"monday":{"carried":["ladder","goose"]}}}`))
  tab.reload()
  carry(tab, [:whale])
  expect tab.count(css(".charm")) == 1
}

test "the page says that a week couldn't be read, until a new one is saved" {
  tab = open_with_week_text(old_week_text("dragon"))
  expect tab.texts(css(".alert")) == [lost_week]
  expect tab.attribute("Monday", "aria-pressed") == "true"
  expect tab.count(css(".charm, .prize .won, .prize .star")) == 0
  tab.reload()
  expect tab.is_visible(lost_week)

  carry(tab, [:ladder])
  expect not tab.is_visible(lost_week)
  tab.reload()
  expect_charms(tab, [:ladder])
  expect not tab.is_visible(lost_week)
}

test "no week is called unreadable on a first visit, or when it can be read" {
  expect not open_tab("/").is_visible(lost_week)
  tab = open_with_week_text(old_week_text("goose"))
  expect not tab.is_visible(lost_week) and tab.attribute("Friday", "aria-pressed") == "true"
  expect_charms(tab, [:whale])
  expect prize_on(tab, :friday) == "a gold star"
}

test "a week is called unreadable whatever is wrong with it, until any tab saves one of its braids" {
  set_time_limit(120s)
  tab = open_with_week_text(
    each("", "\{", "null", `{"today":"sunday"}`, `{"days":[["monday",{"best":5}]]}`)
  )
  other = open_tab("/")
  expect tab.is_visible(lost_week) and other.is_visible(lost_week)
  other.click("Tuesday")
  expect tab.is_visible(lost_week) and other.is_visible(lost_week)
  carry(other, [:cat])
  expect not tab.is_visible(lost_week) and not other.is_visible(lost_week)
}

test "a week is called unreadable for as long as its old text is the one that's saved" {
  tab = open_with_week_text(old_week_text("dragon"))

  // Turning to a morning saves no braid.
  tab.click("Monday")
  expect tab.stored(:local, "week") == old_week_text("dragon") and tab.is_visible(lost_week)
  tab.set_storage_full(true)
  carry(tab, [:ladder])
  expect tab.stored(:local, "week") == old_week_text("dragon") and tab.is_visible(lost_week)
  tab.set_storage_full(false)
  carry(tab, [:whale])
  expect tab.stored(:local, "week.unread") == old_week_text("dragon")
    and not tab.is_visible(lost_week)
}

test "an unreadable week costs no other, and only that week says so" {
  set_time_limit(120s)
  later = Morning(2, :monday)
  tab = open_tab("/")
  carry(tab, [:whale])
  go_by_calendar(tab, later)
  carry(tab, [:goose])
  expect tab.stored(:local, "week-2")
    == `{"today":"monday","days":[["monday",{"carried":["goose"],"best":0}]]}`

  tab.store(:local, "week", (tab.stored(:local, "week") else "").replace("whale", "dragon"))
  tab.reload()
  expect_charms(tab, [:goose])
  expect tab.count(css(".alert")) == 0

  carry(tab, [:kettle])
  go_by_calendar(tab, monday)
  expect_charms(tab, [])
  expect tab.texts(css(".alert")) == [lost_week]
  carry(tab, [:ladder])
  expect tab.count(css(".alert")) == 0
  go_by_calendar(tab, later)
  expect_charms(tab, [:goose, :kettle])
}

test "a later week that can't be read says so, and its text is kept when it's replaced" {
  tab = open_with_braid(Morning(2, :monday), [:goose])
  tab.store(:local, "week-2", "\{")
  tab.reload()
  expect tab.is_visible("Week 2") and tab.texts(css(".alert")) == [lost_week]
  carry(tab, [:goose])
  expect tab.count(css(".alert")) == 0 and tab.stored(:local, "week-2.unread") == "\{"
}

test "a week that's unreadable three times keeps all three texts, with the older ones numbered" {
  tab = open_tab("/")
  for text in ["one", "two", "three"] {
    tab.store(:local, "week", text)
    tab.reload()
    carry(tab, [:ladder])
    expect_charms(tab, [:ladder])
    expect tab.count(css(".alert")) == 0 and toasts_in(tab).is_empty()
  }

  expect tab.stored(:local, "week.unread") == "three"
  expect tab.stored(:local, "week.unread-1") == "one"
  expect tab.stored(:local, "week.unread-2") == "two"
}

test "an unreadable week plays on unsaved until there's room for its copy" {
  set_time_limit(120s)
  old_text = old_week_text("dragon")
  tab = open_with_week_text(old_text)
  fill_storage(tab)
  tab.reload()
  carry(tab, [:ladder])
  expect_charms(tab, [:ladder])
  expect tab.stored(:local, "week") == old_text
  expect tab.texts(css(".alert")) == [lost_week, not_saved]

  make_room(tab)
  carry(tab, [:lighthouse])
  expect tab.count(css(".alert")) == 0 and tab.stored(:local, "week.unread") == old_text
  tab.reload()
  expect_charms(tab, [:ladder, :lighthouse])
}

fn stored_texts(tab: BrowserTab) -> List<Text> {
  tab.stored_keys(:local).filter(key => key != "filler").filter_map(key => tab.stored(:local, key))
}

test "however much room there is, no unreadable text is lost, and no other week is held up" {
  set_time_limit(5m)
  (spoiled, sound) = each((monday, Morning(7, :monday)), (Morning(7, :monday), monday))
  key = week_key(spoiled.week)

  // One is shorter than the save that replaces it, and the other is longer.
  old_text = "\{".repeat(each(1, 300))
  copy_size = "{key}.unread".size + old_text.size
  room = each(0, copy_size - 1, copy_size, 1000)

  // The week may have been unreadable once before.
  earlier: List<Text> = each([], ["[".repeat(400)])

  tab = open_tab("/")
  tab.store(:local, "morning", json.encode(spoiled))
  tab.store(
    :local,
    week_key(sound.week),
    `{"today":"monday","days":[["monday",{"carried":["goose","goose"],"best":0}]]}`,
  )
  tab.store(:local, key, old_text)
  for text in earlier { tab.store(:local, "{key}.unread", text) }
  fill_storage(tab, room: room)
  carry(tab, [:goose])
  expect_charms(tab, [:goose])
  expect (earlier + [old_text]).all(text => stored_texts(tab).has(text))
  is_replaced = tab.stored(:local, key) != old_text
  expect tab.texts(css(".alert")) == if is_replaced { [] } else { [lost_week, not_saved] }
  if room == 1000 { expect is_replaced }

  // An undo needs no room.
  go_by_bar_or_calendar(tab, sound)
  tab.click("Undo")
  expect Save(tab.stored(:local, week_key(sound.week))).stored.braid(sound).carried()
    == [Thing.goose]

  make_room(tab)
  go_by_bar_or_calendar(tab, spoiled)
  expect tab.count(css(".alert")) == 0 and tab.stored(:local, "{key}.unread") == old_text
  expect (earlier + [old_text]).all(text => stored_texts(tab).count(other => other == text) == 1)
  tab.reload()
  expect_charms(tab, [:goose])
}
