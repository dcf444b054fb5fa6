import test_tabs { css, open_tab }
import ./helpers { carry, neat_monday, open_saved, played, some_mornings, tuesday }

with test_tabs

test "a friend reads the same braid from its link, and keeps their own" {
  tab = open_tab("/")
  carry(tab, neat_monday)
  tab.click("Copy link")
  (_, some(query)) = (tab.copied() else "").cut('?') else panic("the link has no query")

  friend = open_tab("/", browser: "friend")
  carry(friend, [:whale])
  friend.visit("/?{query}")
  expect friend.texts(css(".passages li")) == tab.texts(css(".passages li"))
  expect friend.count(css(".charm")) == 15
  expect tab.is_visible("Undo") and not friend.is_visible("Undo")

  friend.click("Braid your own")
  expect friend.count(css(".charm")) == 1
  expect friend.attribute(css("#prize-monday"), "aria-label") == "0 happy endings"
  friend.click("Hint")
  friend.back()
  expect friend.has_text(css(".speech"), "Somebody has sent you")
}

test "a link opens the morning that it was made on" {
  morning = each(some_mornings)
  tab = open_saved(morning, played(morning, [5; 15]).carried())
  tab.click("Copy link")
  (_, some(query)) = (tab.copied() else "").cut('?') else panic("the link has no query")

  friend = open_tab("/?{query}", browser: "friend")
  expect friend.attribute(morning.day.label, "aria-pressed") == "true"
  expect friend.texts(css(".passages li")) == tab.texts(css(".passages li"))
  expect friend.count(css(".alert")) == 0
  friend.click("Braid your own")
  expect friend.attribute(morning.day.label, "aria-pressed") == "true"
}

test "reading a friend's braid saves nothing" {
  tab = open_saved(tuesday, [:cat])
  before = tab.stored(:local, "week")
  tab.visit("/?braid=monday-{neat_monday.map(thing => thing.name).join("-")}")
  tab.click(css(".label.tale-sea"))
  tab.click(css(".charm [data-thing=ladder]"))
  expect tab.texts(css(".buttons button")) == ["Braid your own"] and tab.count(css(".thing")) == 0
  expect tab.stored(:local, "week") == before and tab.stored(:local, "morning") is none
}

test "a link that was cut short says so" {
  tab = open_tab("/?braid=monday-ladder-wha")
  expect tab.has_text(css(".alert"), "That link’s braid has come undone")
  carry(tab, [:ladder])
  expect tab.count(css(".charm")) == 1 and tab.count(css(".alert")) == 0
}
