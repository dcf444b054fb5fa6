import test_tabs { css, open_tab }
import ../helpers/braids { monday, neat_monday }
import ../helpers/playing { carry, prize_on }
import ../helpers/stored { open_with_braid }
import ../rules/cast { Thing }

with test_tabs

test "each morning keeps its own braid, even after a reload" {
  tab = open_tab("/")
  carry(tab, [:ladder, :whale])
  tab.click("Read")
  tab.click("Tuesday")
  expect tab.texts(css(".need strong")) == ["winged", "sharp", "warm"]
  carry(tab, [:cat])
  tab.reload()
  expect tab.attribute("Tuesday", "aria-pressed") == "true" and tab.count(css(".charm")) == 1
  tab.click("Monday")
  expect tab.count(css(".charm")) == 2
}

test "a twist costs the gold star, and a prize outlasts starting over" {
  tab = open_tab("/")
  carry(tab, neat_monday[..14])
  expect prize_on(tab, :monday) == "0 happy endings"
  carry(tab, [:kettle])
  expect tab.count(css("#prize-monday .won")) == 3
  tab.click("Undo")
  carry(tab, [:owl])
  tab.click("Start over")
  tab.click("Comb it out")
  expect prize_on(tab, :monday) == "a gold star"
}

// A Monday that ends in each way, which follows the neat one and then strays from it.
fn monday_with(happy_endings: Int, is_twisted: Bool) -> List<Thing> {
  last: List<Thing> = match (happy_endings, is_twisted) {
    (3, false) => []
    (3, true) => [:lighthouse]
    (2, false) => [:cat, :cloud, :kettle, :ladder]
    (2, true) => [:lighthouse, :kettle, :cloud, :octopus]
    (1, false) => [:kettle, :cat, :cloud, :octopus, :sheep, :lighthouse, :star, :ladder]
    (1, true) => List.filled(8, Thing.owl)
    (_, false) => [
      :lighthouse, :kettle, :ladder, :cloud, :star, :sheep, :kettle, :octopus, :lighthouse,
    ]
    (_, true) => List.filled(15, Thing.goose)
  }

  neat_monday[..15 - last.size] + last
}

test "only three happy endings with no twists win a gold star, and any others win hearts" {
  (happy_endings, is_twisted) = (each(0..4), each(false, true))
  carried = monday_with(happy_endings, is_twisted)
  tab = open_with_braid(monday, carried[..14])
  carry(tab, carried[14..])
  expect tab.texts(css(".label small")).count(label => label == "ends happily") == happy_endings
  expect tab.has_text(css(".count"), "· 0 twists") == not is_twisted

  is_gold = happy_endings == 3 and not is_twisted
  expect tab.count(css("#prize-monday .star")) == if is_gold { 1 } else { 0 }
  expect tab.count(css("#prize-monday .won")) == if is_gold { 0 } else { happy_endings }
  expect tab.has_text(css(".speech"), "not a hair out of place") == is_gold
  verdicts = ["Nobody is saved", "One happy ending", "Two happy endings", "Three happy endings"]
  expect tab.has_text(css(".speech"), verdicts[happy_endings])
}

test "one happy ending wins one heart, and leads on to the next morning" {
  tab = open_tab("/")
  carry(tab, neat_monday[..7])
  carry(tab, [:owl; 8])
  expect tab.has_text(css(".speech"), "One happy ending") and tab.count(css(".won")) == 1
  tab.click("On to Tuesday")
  expect tab.attribute("Tuesday", "aria-pressed") == "true" and tab.count(css(".charm")) == 0
}
