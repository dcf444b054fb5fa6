import test_tabs { BrowserTab, css, open_tab, wait }
import ./helpers/braids {
  friends_friday, friends_link, friends_things, monday, neat_monday, played, some_mornings, tuesday,
  well_played,
}
import ./helpers/playing {
  carry, charm, expect_charms, lost_week, not_saved, prize_on, scrolled_by,
}
import ./helpers/stored { open_with_braid, open_with_week_text, week_text }
import ./rules/mornings { Morning }

with test_tabs

test "a friend reads the same braid from its link, and keeps their own" {
  tab = open_tab("/")
  carry(tab, neat_monday)
  tab.click("Copy link")
  (_, some(query)) = (tab.copied() else "").cut('?') else panic("the link has no query")

  friend = open_tab("/", browser: "friend")
  carry(friend, [:whale])
  friend.visit("/?{query}")
  expect friend.texts(css(".passages li")) == tab.texts(css(".passages li"))
  expect friend.count(css(".charm")) == 15
  expect tab.is_visible("Undo") and not friend.is_visible("Undo")

  friend.click("Braid your own")
  expect friend.count(css(".charm")) == 1
  expect prize_on(friend, :monday) == "0 happy endings"
  friend.click("Hint")
  friend.back()
  expect friend.has_text(css(".speech"), "Somebody has sent you")
}

test "a link opens the morning that it was made on" {
  morning = each(some_mornings)
  tab = open_with_braid(morning, played(morning, [5; 15]).carried())
  tab.click("Copy link")
  (_, some(query)) = (tab.copied() else "").cut('?') else panic("the link has no query")

  friend = open_tab("/?{query}", browser: "friend")
  expect friend.attribute(morning.day.label, "aria-pressed") == "true"
  expect friend.texts(css(".passages li")) == tab.texts(css(".passages li"))
  expect friend.count(css(".alert")) == 0
  friend.click("Braid your own")
  expect friend.attribute(morning.day.label, "aria-pressed") == "true"
}

test "reading a friend's braid saves nothing" {
  tab = open_with_braid(tuesday, [:cat])
  before = tab.stored(:local, "week")
  tab.visit("/?braid=monday-{neat_monday.map(thing => thing.name).join("-")}")
  tab.click(css(".label.tale-sea"))
  tab.click(css(".charm [data-thing=ladder]"))
  expect tab.texts(css(".buttons button")) == ["Braid your own"] and tab.count(css(".thing")) == 0
  expect tab.stored(:local, "week") == before and tab.stored(:local, "morning") is none
}

test "going on from a friend's braid to your own closes the tale that was being read" {
  tab = open_tab(friends_link)
  tab.click(css(".label.tale-farm"))
  tab.click(each("Braid your own", "Monday"))
  expect tab.count(css(".reader")) == 0 and tab.count(css(".thing")) == 12
}

test "a link that was cut short says so" {
  tab = open_tab("/?braid=monday-ladder-wha")
  expect tab.has_text(css(".alert"), "That link’s braid has come undone")
  carry(tab, [:ladder])
  expect tab.count(css(".charm")) == 1 and tab.count(css(".alert")) == 0
}

const broken_link = "That link’s braid has come undone, so here is your own."

test "a broken link's message outlasts a hint, goes with the morning, and comes back with Back" {
  tab = open_tab("/?braid=monday-ladder-wha")
  tab.click("Hint")
  expect tab.texts(css(".alert")) == [broken_link]
  tab.click("Tuesday")
  expect tab.count(css(".alert")) == 0 and not tab.address().contains("braid=")
  tab.back()
  expect tab.texts(css(".alert")) == [broken_link] and tab.address().contains("braid=")
  expect tab.attribute("Tuesday", "aria-pressed") == "true"
  expect_charms(tab, [])
}

test "a friend's braid shows below an unreadable week's message, and leaves its text alone" {
  tab = open_with_week_text("\{")
  tab.visit(friends_link)
  expect_charms(tab, friends_things)
  expect tab.texts(css(".alert")) == [lost_week] and tab.count(css(".alert ~ .reader")) == 1

  tab.click("Braid your own")
  expect tab.attribute("Friday", "aria-pressed") == "true"
  expect_charms(tab, [])
  expect tab.texts(css(".alert")) == [lost_week]
  expect tab.stored(:local, "week") == "\{" and tab.stored(:local, "week.unread") is none
}

fn all_three_tales(tab: BrowserTab) -> List<Text> {
  ["farm", "moon", "sea"].flat_map(tale => {
    tab.click(css(".label.tale-{tale}"))
    tab.texts(css(".passages li"))
  })
}

test "a later week's link has its number, and shows that week without saving anything" {
  set_time_limit(120s)
  braid = well_played(Morning(7, :wednesday))
  tab = open_with_braid(braid.morning, braid.carried()[..14])
  carry(tab, braid.carried()[14..])
  tab.click("Copy link")
  (_, some(rest)) = (tab.copied() else "").cut_text("?braid=7-wednesday-") else panic("no week")

  friend = open_tab("/?braid=7-wednesday-{rest}", browser: "friend")
  expect all_three_tales(friend) == all_three_tales(tab)
  friend.click("Week 7")
  expect friend.count(css(".won, .prize .star")) == 0
  expect friend.attribute("Week 7, Wednesday", "aria-current") == "true"
  friend.click("Close")
  expect ["morning", "week", "week-7"].all(key => friend.stored(:local, key) is none)

  friend.click("Braid your own")
  expect friend.is_visible("Week 7") and friend.attribute("Wednesday", "aria-pressed") == "true"
  expect friend.count(css(".charm")) == 0

  for number in ["07", "+7", "%2B7"] {
    friend.visit("/?braid={number}-wednesday-{rest}")
    expect friend.texts(css(".alert")) == [broken_link]
  }
}

test "the bar shows your own prizes for the week of a friend's braid" {
  tab = open_tab("/")
  tab.store(:local, "week", `{"days":[["monday",{"best":4}]]}`)
  tab.store(:local, "week-2", `{"days":[["monday",{"best":1}]]}`)
  tab.visit("/?braid={link.encode(well_played(Morning(2, :monday)))}")
  expect tab.is_visible("Week 2")
  expect prize_on(tab, :monday) == "1 happy ending"
  tab.visit("/")
  expect tab.is_visible("Week 1")
}

test "week 1's links are as they were, and take no number" {
  set_time_limit(120s)
  tab = open_tab(friends_link)
  expect tab.is_visible("Week 1") and tab.attribute("Friday", "aria-pressed") == "true"
  expect tab.texts(css(".label small")) == ["ends happily", "ends happily", "ends happily"]
  expect tab.texts(css(".count")) == ["15 of 15 crossings · 0 twists"]
  for number in [0, 1, 41] {
    tab.visit("/?braid={number}-{friends_friday}")
    expect tab.texts(css(".alert")) == [broken_link]
  }
}

fn read_farm_at_14(tab: BrowserTab) {
  tab.click(css(".label.tale-farm"))
  tab.click(css("{charm(14)} [data-thing]"))
  expect_farm_at_14(tab)
}

fn expect_farm_at_14(tab: BrowserTab) {
  expect tab.count(css(".reader.tale-farm")) == 1 and tab.count(css(".marked")) == 2
  expect tab.count(css("#passage-14.marked, {charm(14)}.marked")) == 2
}

test "playing in another tab keeps my place in a friend's braid, and the bar keeps up" {
  set_time_limit(120s)
  first = open_tab(friends_link)
  read_farm_at_14(first)
  scrolled = scrolled_by(first)

  second = open_tab("/")
  carry(second, neat_monday)
  second.click("Tuesday")
  expect_farm_at_14(first)
  expect scrolled > 0.0 and scrolled_by(first) == scrolled
  expect prize_on(first, :monday) == "a gold star"
}

// All that a player can do to the saves from another tab.
const deeds_elsewhere: List<List<Text>> = [
  ["Carry the owl"], ["Undo"], ["Start over", "Comb it out"], ["Friday"], ["Carry the goose"],
  ["Week 1", "Week 2, Monday"], ["Carry the goose"],
]

test "nothing that another tab does moves a friend's braid, even if a message above it goes" {
  set_time_limit(5m)
  (width, height) = each((1280, 720), (800, 600), (320, 640))
  message = each(none, some(not_saved), some(lost_week))
  tab = open_tab(friends_link)
  tab.resize(width, height)
  tab.store(:local, "week", week_text(monday, neat_monday[..13]))
  if message == not_saved {
    tab.click("Monday")
    tab.set_storage_full(true)
    tab.click("Undo")
    tab.set_storage_full(false)
    tab.back()
  }

  if message == lost_week { tab.store(:local, "week", "\{") }
  read_farm_at_14(tab)
  expect tab.texts(css(".alert")).first() == message
  row = tab.bounding_box(css("#passage-14"))

  other = open_tab("/")
  carry(other, [:kettle])
  expect tab.count(css(".alert")) == 0
  for labels in deeds_elsewhere {
    for label in labels { other.click(label) }
    wait(1s)
    expect_farm_at_14(tab)

    // The browser keeps the words still to the nearest pixel.
    expect (tab.bounding_box(css("#passage-14")).y - row.y).abs() < 1.0
  }
}

test "a hint that another tab has made stale is gone on coming back from a friend's braid" {
  tab = open_tab(friends_link)
  tab.click("Monday")
  tab.click("Hint")
  expect tab.count(css(".hinted")) == 1
  tab.back()
  carry(open_tab("/"), [:goose])
  tab.forward()
  expect tab.count(css(".charm")) == 1 and tab.count(css(".hinted")) == 0
}
