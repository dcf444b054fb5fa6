import test_tabs { BrowserTab, css, open_tab }
import ../helpers/braids { played }
import ../helpers/playing { carry, go_by_calendar }
import ../helpers/stored { week_text }

with test_tabs

fn expect_tally(tab: BrowserTab, stars: Int) {
  expect tab.texts(css(".tally")) == ["{stars} of 200 gold stars"]
}

// Just these squares match the selector.
fn expect_squares(tab: BrowserTab, selector: Str, labels: [Str]) {
  expect tab.count(css(".square{selector}")) == labels.size
  for label in labels {
    expect tab.count(css(".square{selector}[aria-label='{label}']")) == 1
  }
}

test "a first visit has no prizes, and a gold star is counted for its own week alone" {
  tab = open_tab("/")
  expect tab.attribute("Monday", "aria-pressed") == "true"
  tab.click("Week 1")
  expect_tally(tab, 0)
  expect tab.count(css(".square:enabled")) == 200
  expect_squares(tab, ":has(.won, .star, .begun)", [])
  expect_squares(tab, "[aria-current]", ["Week 1, Monday"])
  tab.click("Close")

  carry(tab, [
    :lighthouse, :honeypot, :cloud, :kettle, :goose, :star, :whale, :star, :cat, :octopus, :sheep,
    :owl, :honeypot, :cloud, :lighthouse,
  ])
  tab.click("Week 1")
  expect_tally(tab, 1)
  expect_squares(tab, ":has(.star)", ["Week 1, Monday"])
  expect_squares(tab, ":has(.begun)", [])
  tab.click("Week 2, Monday")
  expect tab.is_visible("Week 2") and tab.count(css("dialog, .charm, .won, .prize .star")) == 0
}

test "the calendar marks the braids that are begun, and closing it leaves the hint" {
  tab = open_tab("/")
  for week in [2, 3] {
    morning = Morning(week, :tuesday)
    go_by_calendar(tab, morning)
    carry(tab, played(morning, List.filled(week - 1, u8(0))).carried())
  }

  tab.reload()
  expect tab.is_visible("Week 3") and tab.attribute("Tuesday", "aria-pressed") == "true"
  expect tab.count(css(".charm")) == 2
  tab.click("Hint")
  hint = tab.texts(css(".speech, .hinted .noun"))
  tab.click("Week 3")
  expect_squares(tab, ":has(.begun)", ["Week 2, Tuesday", "Week 3, Tuesday"])
  expect_squares(tab, "[aria-current]", ["Week 3, Tuesday"])
  if each(true, false) { tab.press("escape") } else { tab.click("Close") }
  expect tab.count(css("dialog")) == 0 and tab.is_focused("Week 3")
  expect hint.size == 2 and tab.texts(css(".speech, .hinted .noun")) == hint

  tab.click("Undo")
  tab.click("Undo")
  tab.click("Week 3")
  expect_squares(tab, ":has(.begun)", ["Week 2, Tuesday"])
  tab.click("Week 2, Tuesday")
  expect tab.count(css(".charm")) == 1
}

test "the calendar shows a save from before there were 40 weeks as week 1" {
  tab = open_tab("/")
  tab.store(
    :local,
    "week",
    `{"today":"friday","days":[["monday",{"carried":["goose"],"best":2}],["friday",{"carried":["whale"],"best":4}]]}`,
  )
  tab.reload()
  expect tab.attribute("Friday", "aria-pressed") == "true"
  expect tab.count(css(".charm")) == 1 and tab.count(css(".alert")) == 0
  tab.click("Week 1")
  expect_tally(tab, 1)
  expect tab.count(css(".square .won")) == 2
  expect_squares(tab, ":has(.won)", ["Week 1, Monday"])
  expect_squares(tab, ":has(.star)", ["Week 1, Friday"])
  expect_squares(tab, ":has(.begun)", ["Week 1, Monday", "Week 1, Friday"])
}

test "a saved braid that couldn't have been played isn't marked as begun" {
  tab = open_tab("/")
  tab.store(:local, "week", week_text(Morning(1, :monday), [:ladder, :goose]))
  tab.click("Week 1")
  expect_squares(tab, ":has(.begun)", [])
}

test "the keyboard opens the calendar at this morning, and reaches any other" {
  tab = open_tab("/")
  tab.click("Thursday")
  tab.press_in("Week 1", "enter")
  expect tab.is_focused("Week 1, Thursday")
  for (key, label) in [
    ("up", "Week 1, Thursday"),
    ("down", "Week 2, Thursday"),
    ("right", "Week 2, Friday"),
    ("right", "Week 3, Monday"),
    ("tab", "Week 3, Tuesday"),
    ("home", "Week 1, Monday"),
    ("shift+tab", "Close"),
    ("tab", "Week 1, Monday"),
    ("end", "Week 40, Friday"),
    ("right", "Week 40, Friday"),
    ("up", "Week 39, Friday"),
    ("left", "Week 39, Thursday"),
  ] {
    tab.press(key)
    expect tab.is_focused(label)
  }

  tab.press("enter")
  expect tab.is_focused("Week 39") and tab.attribute("Thursday", "aria-pressed") == "true"
}

test "the bar and the calendar fit any window, with this morning and Close in view" {
  set_time_limit(120s)
  tab = open_tab("/")
  go_by_calendar(tab, Morning(40, :friday))
  for (width, height) in [
    (320, 320), (320, 640), (640, 320), (720, 800), (740, 800), (770, 800), (1200, 620),
  ] {
    tab.resize(width, height)
    expect not tab.overflows_horizontally(css("html, .masthead, nav, nav button"))
    tab.click("Week 40")
    expect not tab.overflows_horizontally(css(".board, .board header, .leaves"))
    for label in ["Close", "Week 40, Friday"] {
      box = tab.bounding_box(label)
      expect box.x >= 0.0 and box.x + box.width <= F64(width)
      expect box.y >= 0.0 and box.y + box.height <= F64(height)
    }

    tab.press("escape")
  }
}
