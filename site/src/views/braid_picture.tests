import test_tabs { css, open_tab }
import ../helpers/braids { monday, some_mornings, well_played }
import ../helpers/playing { carry, charm }
import ../helpers/stored { open_with_braid }

with test_tabs

test "each crossing lays its strand on top, and hangs its thing on its own side" {
  tab = open_tab("/")
  carry(tab, [:ladder, :whale, :goose])
  expect tab.count(css(".lock")) == 6
  expect tab.count(css(".lock.tale-farm + .lock.tale-sea + .lock.tale-farm + :not(.lock)")) == 1
  expect tab.attribute(css(".charm:has([data-thing=ladder])"), "transform") == "translate(98 219)"
  expect tab.attribute(css(".charm:has([data-thing=whale])"), "transform") == "translate(222 249)"
  expect tab.attribute(css(".charm:has([data-thing=goose])"), "transform") == "translate(222 279)"
}

test "the clock reaches eight as the bow is tied" {
  tab = open_tab("/")
  expect tab.attribute(css(".minute-hand"), "transform") == "rotate(-90)"
  carry(tab, [:goose; 14])
  expect tab.count(css(".bow")) == 0
  carry(tab, [:goose])
  expect tab.attribute(css(".minute-hand"), "transform") == "rotate(0)"
  expect tab.count(css(".bow")) == 1 and tab.count(css(".charm")) == 15
}

test "the colours in the picture follow the strands" {
  tab = open_tab("/")
  carry(tab, [:ladder])
  expect tab.count(css(".charm.tale-farm")) == 1
  expect tab.attribute(css(".loose-end.tale-moon"), "transform") == "translate(104 691)"
  expect tab.attribute(css(".loose-end.tale-sea"), "transform") == "translate(216 691)"
}

test "a click on a strand reads it, and pointing at a passage marks its charm" {
  tab = open_tab("/")
  carry(tab, [:ladder, :owl])
  tab.click(css(".lock.tale-sea"))
  expect tab.has_text(css("#passage-0"), "Captain Pia set sail")
  tab.click(css(".label.tale-moon"))
  tab.hover(css("#passage-2"))
  expect tab.attribute(css(".charm.marked [data-thing]"), "data-thing") == "owl"
}

test "a finished braid shows every lock and charm, in order and in its strand's colour" {
  braid = well_played(each(some_mornings))
  tab = open_with_braid(braid.morning, braid.carried())
  expect tab.count(css(".lock")) == 18 and tab.count(css(".charm")) == 15
  for i, lock in weave.locks(braid) {
    drawn = ":not(.lock){" + .lock".repeat(i + 1)}.tale-{lock.tale.name} .ribbon"
    expect tab.attribute(css(drawn), "d") == lock.path
  }

  for i, crossing in braid.crossings {
    drawn = "{charm(i + 1)}.tale-{crossing.over.name}"
    expect tab.attribute(css("{drawn} [data-thing]"), "data-thing") == crossing.thing.name
    x = if crossing.side == :left { 98 } else { 222 }
    expect tab.attribute(css(drawn), "transform") == "translate({x} {219 + 30 * i})"
  }
}

test "the end of the braid stays in view while a tale is read in a short window" {
  tab = open_with_braid(monday, well_played(monday).carried())
  tab.resize(1100, 620)
  tab.scroll_by(css("#passage-0"), 0.0, 400.0)
  bow = tab.bounding_box(css(".bow"))
  expect bow.y + bow.height <= 620.0
}

test "the whole braid fits in a window of any shape" {
  set_time_limit(120s)
  tab = open_with_braid(monday, well_played(monday).carried())
  for width in [320, 719, 720, 1149, 1150, 1920] {
    for height in [320, 620, 1080] {
      tab.resize(width, height)
      picture = tab.bounding_box(css(".picture"))

      // It sticks 10 pixels below the top.
      expect picture.height <= F64(height - 10)
      for box in tab.bounding_boxes(css(".charm circle.ribbon, .bow")) {
        expect picture.x <= box.x and box.x + box.width <= picture.x + picture.width
        expect picture.y <= box.y and box.y + box.height <= picture.y + picture.height
      }
    }
  }
}
