import test_tabs { css, open_tab, wait }
import ../helpers/braids { monday, neat_monday }
import ../helpers/playing { carry, expect_charms, go_by_calendar, lost_week, not_saved, prize_on }
import ../helpers/stored { old_week_text, open_with_braid, open_with_week_text, week_text }
import ../rules/cast { Thing }
import ../rules/mornings { Morning }

with test_tabs

test "each morning keeps its own braid, even after a reload" {
  tab = open_tab("/")
  carry(tab, [:ladder, :whale])
  tab.click("Read")
  tab.click("Tuesday")
  expect tab.texts(css(".need strong")) == ["winged", "sharp", "warm"]
  carry(tab, [:cat])
  tab.reload()
  expect tab.attribute("Tuesday", "aria-pressed") == "true" and tab.count(css(".charm")) == 1
  tab.click("Monday")
  expect tab.count(css(".charm")) == 2
}

test "a twist costs the gold star, and a prize outlasts starting over" {
  tab = open_tab("/")
  carry(tab, neat_monday[..14])
  expect prize_on(tab, :monday) == "0 happy endings"
  carry(tab, [:kettle])
  expect tab.count(css("#prize-monday .won")) == 3
  tab.click("Undo")
  carry(tab, [:owl])
  tab.click("Start over")
  tab.click("Comb it out")
  expect prize_on(tab, :monday) == "a gold star"
}

// A Monday that ends in each way, which follows the neat one and then strays from it.
fn monday_with(happy_endings: Int, is_twisted: Bool) -> List<Thing> {
  last: List<Thing> = match (happy_endings, is_twisted) {
    (3, false) => []
    (3, true) => [:lighthouse]
    (2, false) => [:cat, :cloud, :kettle, :ladder]
    (2, true) => [:lighthouse, :kettle, :cloud, :octopus]
    (1, false) => [:kettle, :cat, :cloud, :octopus, :sheep, :lighthouse, :star, :ladder]
    (1, true) => List.filled(8, Thing.owl)
    (_, false) => [
      :lighthouse, :kettle, :ladder, :cloud, :star, :sheep, :kettle, :octopus, :lighthouse,
    ]
    (_, true) => List.filled(15, Thing.goose)
  }

  neat_monday[..15 - last.size] + last
}

test "only three happy endings with no twists win a gold star, and any others win hearts" {
  (happy_endings, is_twisted) = (each(0..4), each(false, true))
  carried = monday_with(happy_endings, is_twisted)
  tab = open_with_braid(monday, carried[..14])
  carry(tab, carried[14..])
  expect tab.texts(css(".label small")).count(label => label == "ends happily") == happy_endings
  expect tab.has_text(css(".count"), "· 0 twists") == not is_twisted

  is_gold = happy_endings == 3 and not is_twisted
  expect tab.count(css("#prize-monday .star")) == if is_gold { 1 } else { 0 }
  expect tab.count(css("#prize-monday .won")) == if is_gold { 0 } else { happy_endings }
  expect tab.has_text(css(".speech"), "not a hair out of place") == is_gold
  verdicts = ["Nobody is saved", "One happy ending", "Two happy endings", "Three happy endings"]
  expect tab.has_text(css(".speech"), verdicts[happy_endings])
}

test "one happy ending wins one heart, and leads on to the next morning" {
  tab = open_tab("/")
  carry(tab, neat_monday[..7])
  carry(tab, [:owl; 8])
  expect tab.has_text(css(".speech"), "One happy ending") and tab.count(css(".won")) == 1
  tab.click("On to Tuesday")
  expect tab.attribute("Tuesday", "aria-pressed") == "true" and tab.count(css(".charm")) == 0
}

test "two tabs take turns at the same braid" {
  (first, second) = (open_tab("/"), open_tab("/"))
  first.click("Carry the ladder")
  second.click("Carry the whale")
  wait(1s)
  expect first.count(css(".charm")) == 2 and second.count(css(".charm")) == 2
}

test "a hint goes when another tab makes a crossing" {
  (first, second) = (open_tab("/"), open_tab("/"))
  first.click("Hint")
  expect first.count(css(".hinted")) == 1
  carry(second, [:goose])
  expect first.count(css(".hinted")) == 0
}

test "starting over spares a morning that another tab has turned to meanwhile" {
  (first, second) = (open_tab("/"), open_tab("/"))
  carry(first, [:ladder])
  first.click("Start over")
  second.click("Tuesday")
  carry(second, [:cat])
  first.click("Comb it out")
  wait(1s)
  expect second.count(css(".charm")) == 1
}

test "a tab that slept through another's crossings doesn't erase them" {
  tab = open_with_braid(monday, [:ladder])
  tab.store(:local, "week", week_text(monday, neat_monday[..13]), is_heard: false)
  carry(tab, [:whale])
  tab.reload()
  expect tab.texts(css(".count")) == ["13 of 15 crossings · 0 twists"]
}

test "whatever is pressed in a sleeping tab, it wakes to the braid that's saved" {
  set_time_limit(120s)

  // The other tab has gone on, gone back, gone another way or finished.
  newer =
    each(neat_monday[..13], neat_monday[..1], [Thing.ladder, Thing.whale][..], neat_monday[..])
  presses =
    each(["Carry the owl"][..], ["Undo"][..], ["Start over", "Comb it out"][..], ["Monday"][..])
  tab = open_with_braid(monday, neat_monday[..2])
  tab.store(:local, "week", week_text(monday, newer), is_heard: false)
  for label in presses { tab.click(label) }
  expect_charms(tab, newer)
  expect tab.has_text(css("body"), "changed in another tab") == (presses[0] != "Monday")
  tab.reload()
  expect_charms(tab, newer)
}

test "a saved braid that couldn't have been played starts afresh, and keeps its prize" {
  tab = open_tab("/")
  tab.store(:local, "week", `{"days":[["monday",{"carried":["ladder","goose"],"best":2}]]}`)
  tab.reload()
  carry(tab, [:whale])
  expect tab.count(css(".charm")) == 1 and tab.count(css("#prize-monday .won")) == 2
}

test "a saved week that can't be read starts afresh" {
  tab = open_tab("/")
  tab.store(:local, "week", each("\{", `{"days":{"monday":{"carried":["ladder","goose"]}}}`))
  tab.reload()
  carry(tab, [:whale])
  expect tab.count(css(".charm")) == 1
}

test "a braid can still be made when there's no room to save it" {
  tab = open_tab("/")
  tab.set_storage_full(true)
  carry(tab, [:ladder, :whale])
  expect tab.count(css(".charm")) == 2
  tab.set_storage_full(false)
  carry(tab, [:goose])
  tab.reload()
  expect tab.count(css(".charm")) == 3
}

test "crossings that there was no room for aren't taken for another tab's" {
  tab = open_with_braid(monday, neat_monday[..1])
  tab.set_storage_full(true)
  carry(tab, neat_monday[1..4])
  tab.click("Undo")
  expect_charms(tab, neat_monday[..3])
  tab.set_storage_full(false)
  carry(tab, neat_monday[3..4])
  tab.reload()
  expect_charms(tab, neat_monday[..4])
}

test "the page says when there's no room, and saves everything once there is" {
  tab = open_tab("/")
  tab.click("Friday")
  tab.set_storage_full(true)
  tab.click("Monday")
  expect tab.texts(css(".alert")) == [not_saved]
  carry(tab, [:ladder])
  expect tab.texts(css(".alert")) == [not_saved]
  expect_charms(tab, [:ladder])

  tab.set_storage_full(false)
  press = each("Carry the whale", "Monday")
  tab.click(press)
  expect tab.count(css(".alert")) == 0
  tab.reload()
  expect tab.attribute("Monday", "aria-pressed") == "true"
  expect_charms(tab, if press == "Monday" { [:ladder] } else { [:ladder, :whale] })
}

test "all tabs show the same morning, and a hint doesn't follow them there" {
  (first, second) = (open_tab("/"), open_tab("/"))
  first.click("Hint")
  second.click("Tuesday")
  expect first.attribute("Tuesday", "aria-pressed") == "true" and first.count(css(".hinted")) == 0
}

test "the page says that a week couldn't be read, until a new one is saved" {
  tab = open_with_week_text(old_week_text("dragon"))
  expect tab.texts(css(".alert")) == [lost_week]
  expect tab.attribute("Monday", "aria-pressed") == "true"
  expect tab.count(css(".charm, .prize .won, .prize .star")) == 0
  tab.reload()
  expect tab.is_visible(lost_week)

  carry(tab, [:ladder])
  expect not tab.is_visible(lost_week)
  tab.reload()
  expect_charms(tab, [:ladder])
  expect not tab.is_visible(lost_week)
}

test "it doesn't say so on a first visit, or of a week that can be read" {
  expect not open_tab("/").is_visible(lost_week)
  tab = open_with_week_text(old_week_text("goose"))
  expect not tab.is_visible(lost_week) and tab.attribute("Friday", "aria-pressed") == "true"
  expect_charms(tab, [:whale])
  expect prize_on(tab, :friday) == "a gold star"
}

test "it says so whatever is wrong with the week, until any tab saves one of its braids" {
  set_time_limit(120s)
  tab = open_with_week_text(
    each("", "\{", "null", `{"today":"sunday"}`, `{"days":[["monday",{"best":5}]]}`)
  )
  other = open_tab("/")
  expect tab.is_visible(lost_week) and other.is_visible(lost_week)
  other.click("Tuesday")
  expect tab.is_visible(lost_week) and other.is_visible(lost_week)
  carry(other, [:cat])
  expect not tab.is_visible(lost_week) and not other.is_visible(lost_week)
}

test "it goes on saying so while the unreadable week is still the one that's saved" {
  tab = open_with_week_text(old_week_text("dragon"))

  // Turning to a morning saves no braid.
  tab.click("Monday")
  expect tab.stored(:local, "week") == old_week_text("dragon") and tab.is_visible(lost_week)
  tab.set_storage_full(true)
  carry(tab, [:ladder])
  expect tab.stored(:local, "week") == old_week_text("dragon") and tab.is_visible(lost_week)
  tab.set_storage_full(false)
  carry(tab, [:whale])
  expect tab.stored(:local, "week.unread") == old_week_text("dragon")
    and not tab.is_visible(lost_week)
}

test "an unreadable week costs no other, and only that week says so" {
  set_time_limit(120s)
  later = Morning(2, :monday)
  tab = open_tab("/")
  carry(tab, [:whale])
  go_by_calendar(tab, later)
  carry(tab, [:goose])
  expect tab.stored(:local, "week-2")
    == `{"today":"monday","days":[["monday",{"carried":["goose"],"best":0}]]}`

  tab.store(:local, "week", (tab.stored(:local, "week") else "").replace("whale", "dragon"))
  tab.reload()
  expect_charms(tab, [:goose])
  expect tab.count(css(".alert")) == 0

  carry(tab, [:kettle])
  go_by_calendar(tab, monday)
  expect_charms(tab, [])
  expect tab.texts(css(".alert")) == [lost_week]
  carry(tab, [:ladder])
  expect tab.count(css(".alert")) == 0
  go_by_calendar(tab, later)
  expect_charms(tab, [:goose, :kettle])
}

test "a later week says so too, and its text is kept when it's replaced" {
  tab = open_with_braid(Morning(2, :monday), [:goose])
  tab.store(:local, "week-2", "\{")
  tab.reload()
  expect tab.is_visible("Week 2") and tab.texts(css(".alert")) == [lost_week]
  carry(tab, [:goose])
  expect tab.count(css(".alert")) == 0 and tab.stored(:local, "week-2.unread") == "\{"
}

test "starting over combs out nothing once another tab has left its week" {
  (first, second) = (open_tab("/"), open_tab("/"))
  carry(first, [:ladder])
  first.click("Start over")
  go_by_calendar(second, Morning(2, :monday))
  carry(second, [:ladder])
  first.click("Comb it out")
  expect_charms(second, [:ladder])
  go_by_calendar(second, monday)
  expect_charms(second, [:ladder])
}

test "a page that can't tell which week it was on opens on week 1" {
  tab = open_with_braid(Morning(2, :monday), [:goose, :goose])
  tab.store(:local, "week", week_text(monday, [:whale]))
  expect_charms(tab, [:goose, :goose])
  tab.store(
    :local,
    "morning",
    each("", "\{", `{"week":41,"day":"monday"}`, `{"week":0,"day":"monday"}`),
  )
  tab.reload()
  expect_charms(tab, [:whale])
  expect tab.count(css(".alert")) == 0
}

test "a sleeping tab is refused in a later week too, and erases no other week" {
  morning = Morning(2, :monday)
  tab = open_with_braid(morning, [:goose])
  elsewhere = week_text(monday, [:whale])
  tab.store(:local, "week", elsewhere, is_heard: false)
  tab.store(:local, "week-2", week_text(morning, [:goose; 3]), is_heard: false)
  carry(tab, [:whale])
  expect tab.has_text(css("body"), "changed in another tab")
  expect_charms(tab, [:goose; 3])
  carry(tab, [:whale])
  expect_charms(tab, [:goose, :goose, :goose, :whale])
  expect tab.stored(:local, "week") == elsewhere
}
