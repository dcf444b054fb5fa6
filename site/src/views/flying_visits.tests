// What the reader and the braid show of flying visits.
import test_tabs { BrowserTab, css, open_tab }
import ../helpers/braids { friday, friends_link, friends_things, monday, replayed }
import ../helpers/playing { carry, charm }
import ../helpers/stored { open_with_braid }
import ../rules/cast { Tale, Thing }
import ../rules/mornings { Morning }
import ../words/narration { passages }

with test_tabs

fn open_link(day: Str, carried: [Thing]) -> BrowserTab {
  open_tab("/?braid={day}-{carried.map(thing => thing.name).join("-")}", browser: "friend")
}

fn turn_to_tale(tab: BrowserTab, tale: Tale) {
  if tab.is_visible("Read") { tab.click("Read") }
  tab.click(css(".label.tale-{tale.name}"))
}

// Each row between the opening and the ending, as the numbers seen on its bead and then its words.
fn rows_in(tab: BrowserTab, tale: Tale) -> List<Text> {
  turn_to_tale(tab, tale)
  beads = tab.texts(css(".bead small:not(.pair), .pair [aria-hidden]"))
  var rows = List<Text>()
  for i, words in tab.texts(css(".passages .prose"))[1..] {
    rows.push("{beads[i].replace("Crossing ", "")}: {words}")
  }

  rows
}

// The same, for a tale that has a row for each crossing.
fn unjoined(morning: Morning, carried: [Thing], tale: Tale) -> List<Text> {
  braid = replayed(morning, carried)
  passages(braid.strand(tale))[1..].map(passage => {
    "{passage.crossing}: {passage.remarks.map(said => said.words).join(" ")}"
  })
}

fn expect_marked(tab: BrowserTab, crossings: [Int]) {
  expect tab.count(css("li.marked")) == 1
  expect tab.attribute(css("li.marked"), "id") == "passage-{crossings[0]}"
  expect tab.count(css(".charm.marked")) == crossings.size
  for number in crossings { expect tab.count(css("{charm(number)}.marked")) == 1 }
}

test "a flying visit is one row in the reader, and still two crossings on the cards" {
  tab = open_tab("/")
  carry(tab, [:goose, :kettle, :goose])
  farewell = "The goose took offence at nothing at all, and went flapping off to the sea."
  expect tab.texts(css(".tale-moon .latest")) == [farewell]
  expect tab.texts(css(".news .tale-moon .prose")) == [farewell]

  expect rows_in(tab, :moon)
    == ["1, 3: The goose looked in from the farm, and went flapping on to the sea."]
  expect tab.attribute(css(".bead [data-thing]"), "data-thing") == "goose"
  expect tab.texts(css(".bead small > :not([aria-hidden=true])")) == ["Crossings 1 and 3"]
  expect rows_in(tab, :sea).last()
    == "3: Then the goose came flapping in from Midnight Hill, and said that she had seen bigger ponds."
}

test "a flying visit reads the same after a reload, and Undo brings the arrival back" {
  tab = open_tab("/")
  carry(tab, [:goose, :kettle, :goose])
  before = rows_in(tab, :moon)
  tab.reload()
  expect rows_in(tab, :moon) == before
  tab.click("Undo")
  expect rows_in(tab, :moon)
    == ["1: Then the goose came flapping in from the farm, and took the Moon for an egg."]
}

test "a goose that goes to and fro makes seven visits to each tale, however the braid was opened" {
  tab = open_tab("/")
  carry(tab, [:goose; 15])
  for reader in [tab, open_tab("/"), open_link("monday", [:goose; 15])] {
    at_the_moon = "The goose looked in from the farm, and went flapping back to the farm."
    expect rows_in(reader, :moon)
      == [1, 3, 5, 7, 9, 11, 13].map(first => "{first}, {first + 1}: {at_the_moon}")
        + ["15: And who should turn up again but the goose, from the farm."]
    expect reader.count(css(".passages li")) == 10

    at_home = "The goose looked in from Midnight Hill, and went flapping back to Midnight Hill."
    farm = rows_in(reader, :farm)
    expect farm[0]
      == "1: The goose took offence at nothing at all, and went flapping off to Midnight Hill."
    expect farm[1..] == [2, 4, 6, 8, 10, 12, 14].map(first => "{first}, {first + 1}: {at_home}")
    expect reader.count(css(".passages li")) == 10

    expect rows_in(reader, :sea).is_empty() and reader.count(css(".passages li")) == 2
  }
}

test "a stay isn't a flying visit if other crossings touch the tale meanwhile" {
  carried: List<Thing> = [:goose, :owl, :honeypot, :goose]
  rows = rows_in(open_with_braid(monday, carried), :moon)
  expect rows.map(row => copy row.cut(':').0) == ["1", "2", "3", "4"]
  expect rows == unjoined(monday, carried, :moon)
}

// On the friend's Friday, the cat flies through the sea's tale at crossings 12 and 14.
test "a friend's braid has its flying visit joined, and no other row changed" {
  tab = open_tab(friends_link)
  sea = unjoined(friday, friends_things, :sea)
  expect sea[6].starts_with("11: ") and sea[9].starts_with("15: ")
  visit = "12, 14: The fiddling cat looked in from Midnight Hill, and went dancing on to the farm."
  expect rows_in(tab, :sea) == sea[..7] + [visit] + sea[9..]
  expect tab.count(css(".passages li")) == 11
  expect rows_in(tab, :farm) == unjoined(friday, friends_things, :farm)
  expect rows_in(tab, :moon) == unjoined(friday, friends_things, :moon)
}

test "either charm brings the visit's row into view, and marks it and both charms" {
  set_time_limit(120s)
  tab = open_tab(friends_link)
  tab.resize(1100, 620)
  turn_to_tale(tab, :sea)
  expect tab.bounding_box(css("#passage-12")).y > 620.0
  tab.click(css("{charm(each(14, 12))} [data-thing]"))
  expect_marked(tab, [12, 14])
  row = tab.bounding_box(css("li.marked"))
  expect row.y >= 0.0 and (row.y + row.height).round() <= 620.0

  turn_to_tale(tab, :farm)
  tab.click(css("{charm(14)} [data-thing]"))
  expect tab.count(css(".reader.tale-farm")) == 1
  expect_marked(tab, [14])
}

test "a flying visit's two charms are marked whenever its row is, and only then" {
  tab = open_with_braid(monday, [:goose, :kettle, :goose, :sheep])
  tab.click(css(charm(1)))
  expect tab.count(css(".reader.tale-moon")) == 1
  expect_marked(tab, [1, 3])
  tab.hover(css("#passage-0"))
  expect tab.count(css(".charm.marked")) == 0
  tab.hover(css("#passage-1"))
  expect_marked(tab, [1, 3])
  tab.click("Undo")
  expect tab.count(css(".marked")) == 0
}

test "a later week's visit leaves another tale's rows and picture alone" {
  morning = Morning(7, :wednesday)
  carried: List<Thing> = [:kettle, :ladder, :kettle]
  tab = open_with_braid(morning, carried)
  expect rows_in(tab, :moon)
    == ["1, 3: The kettle looked in from the sea, and went clattering on to the farm."]
  expect rows_in(tab, :farm) == unjoined(morning, carried, :farm)
  expect tab.texts(css(".bead small")) == ["Crossing 2", "Crossing 3"]
  expect tab.count(css("#passage-2 .scene[data-troubles$=hayloft]")) == 1
}

test "a visitor that mends a trouble keeps its two rows, its picture and its own charms" {
  tab = open_with_braid(monday, [:ladder, :ladder])
  expect rows_in(tab, :moon) == unjoined(monday, [:ladder, :ladder], :moon)
  expect tab.attribute(css("#passage-1 .scene"), "data-troubles") == "chill"
  for number in [1, 2] {
    tab.click(css(charm(number)))
    expect_marked(tab, [number])
  }
}

test "a flying visit's widest numbers fit on one line, in their row and clear of its words" {
  set_time_limit(120s)
  tab = open_with_braid(monday, [:goose; 15])
  turn_to_tale(tab, :farm)
  for width in [320, 719, 720, 1280] {
    tab.resize(width, 800)
    row = tab.bounding_box(css("#passage-14"))
    badge = tab.bounding_box(css("#passage-14 .pair"))
    numbers = tab.bounding_box(css("#passage-14 .pair [aria-hidden]"))
    icon = tab.bounding_box(css("#passage-14 .thing-icon"))
    expect numbers.width < badge.width and numbers.height <= badge.height <= 20.0
    expect row.x < badge.x
    expect badge.x + badge.width < tab.bounding_box(css("#passage-14 .prose")).x
    expect icon.y + icon.height * 0.75 < badge.y and badge.y + badge.height <= row.y + row.height
    expect not tab.overflows_horizontally(css(".page"))
  }
}
