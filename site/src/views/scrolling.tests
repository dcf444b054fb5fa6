// Where the page is scrolled once a strand or a charm of the braid has been clicked.
import test_tabs { BrowserTab, css, open_tab, wait }
import ../art/weave
import ../helpers/braids { friday, friends_link, friends_things, monday, neat_monday, replayed }
import ../helpers/playing { carry, charm, scrolled_by }
import ../helpers/stored { open_with_braid }
import ../rules/braid { Braid }
import ../rules/cast { Tale }

with test_tabs

const friends_braid = replayed(friday, friends_things)

fn scroll(tab: BrowserTab, down: F64) {
  tab.scroll_by(css("html"), 0.0, down)
  wait(1s)
}

// Clicks the strand at a knot where it lies in the middle, and that's in the window.
fn click_strand(tab: BrowserTab, braid: Braid, tale: Tale, window_height: Int) {
  picture = tab.bounding_box(css(".picture"))
  for i, crossing in braid.crossings {
    y = F64(weave.knot_y(i + 1))
    if crossing.over == tale and 0.0 < picture.y + y * picture.height / 750.0 < F64(window_height) {
      tab.point_at(css(".picture"), F64(weave.center_x), y)
      tab.pointer_down()
      tab.pointer_up()
      wait(1s)
      expect tab.count(css(".reader.tale-{tale.name}")) == 1
      return
    }
  }

  panic("the strand is out of sight")
}

// Where the top of the tale's title is in the window, and the foot of its opening's first line.
fn beginning(tab: BrowserTab, tale: Tale) -> (F64, F64) {
  title = tab.bounding_box(css(".label.tale-{tale.name} b"))
  opening = tab.bounding_box(css("#passage-0 .prose"))
  (title.y, opening.y + line_height)
}

const line_height = 26.0

fn expect_beginning(tab: BrowserTab, tale: Tale, window_height: Int) {
  (top, bottom) = beginning(tab, tale)
  expect top >= 0.0 and bottom <= F64(window_height)
}

test "the next tale opens at its beginning, after one has been read to the end" {
  set_time_limit(120s)
  (width, height) = each((1280, 720), (390, 844), (320, 640))
  tab = open_tab(friends_link)
  tab.resize(width, height)
  scroll(tab, 9999.0)
  expect beginning(tab, :sea).1 < 0.0
  click_strand(tab, friends_braid, :moon, height)
  expect_beginning(tab, :moon, height)
}

test "a tale opens at its beginning when its strand is clicked below the cards" {
  set_time_limit(120s)
  braid = replayed(monday, neat_monday[..14])
  tab = open_with_braid(monday, braid.carried())
  tab.resize(320, 640)
  scroll(tab, 9999.0)
  click_strand(tab, braid, :farm, 640)
  expect_beginning(tab, :farm, 640)
}

test "the page holds still if the beginning shows or the strand is being read, but not for a charm" {
  set_time_limit(120s)
  tab = open_tab(friends_link)
  tab.resize(1280, 720)
  click_strand(tab, friends_braid, :moon, 720)
  expect scrolled_by(tab) == 0.0

  scroll(tab, 9999.0)
  end = scrolled_by(tab)
  click_strand(tab, friends_braid, :moon, 720)
  expect end > 0.0 and scrolled_by(tab) == end

  tab.click(css("{charm(14)} [data-thing]"))
  row = tab.bounding_box(css(".reader.tale-farm #passage-14.marked"))
  expect row.y >= 0.0 and (row.y + row.height).round() <= 720.0
}

test "Read doesn't scroll the page, even if the tale's first line is below the window" {
  set_time_limit(120s)
  tab = open_tab("/")
  carry(tab, neat_monday[..14])
  tab.resize(320, 320)
  scroll(tab, 100.0 - scrolled_by(tab))
  expect scrolled_by(tab) == 100.0
  tab.click("Read")
  wait(1s)
  expect tab.count(css(".reader.tale-sea")) == 1
  expect beginning(tab, :sea).1 > 320.0 and scrolled_by(tab) == 100.0
}

test "from anywhere in any window, a strand opens at its beginning, and scrolls only if it has to" {
  set_time_limit(5m)
  (width, height) = each((320, 320), (390, 844), (800, 360), (1280, 720), (1920, 320))
  is_from_cards = each(false, true)
  tab = open_with_braid(monday, neat_monday[..14])
  tab.resize(width, height)
  if not is_from_cards { tab.click("Read") }

  for down in [0.0, 60.0, 170.0, 300.0, 700.0, 9999.0] {
    for tale in Tale.all {
      if is_from_cards and tab.is_visible("Braid on") { tab.click("Braid on") }
      scroll(tab, down - scrolled_by(tab))
      before = scrolled_by(tab)
      was_being_read = tab.count(css(".reader.tale-{tale.name}")) == 1

      // A test's pointer would first scroll the picture into the window.
      tab.fire_event(css(".lock.tale-{tale.name}:not(.lock.tale-{tale.name} ~ *)"), "click")
      wait(1s)
      expect tab.count(css(".reader.tale-{tale.name}")) == 1

      if not was_being_read { expect_beginning(tab, tale, height) }
      moved = scrolled_by(tab) - before
      (top, bottom) = beginning(tab, tale)
      page = tab.bounding_box(css(".page"))
      could_stay =
        top + moved >= 0.0 and bottom + moved <= F64(height) and before + F64(height) <= page.height
      if was_being_read or could_stay { expect moved == 0.0 }
    }
  }
}
