// What Start over erases, even when the page has changed under its question.
import test_tabs { BrowserTab, css, open_tab, wait }
import ./helpers/braids { in_play, monday, neat_monday, picked, well_played }
import ./helpers/playing {
  carry, expect_charms, go_by_bar_or_calendar, go_by_calendar, prize_on, toasts_in,
}
import ./helpers/stored { open_with_braid, week_key, week_text }
import ./rules/braid { Braid }
import ./rules/cast { Thing }
import ./rules/link
import ./rules/mornings { Morning }
import ./rules/year { Save }

with test_tabs

test "starting over asks first" {
  tab = open_tab("/")
  carry(tab, [:ladder, :whale])
  tab.click("Start over")
  tab.click("Keep it")
  expect tab.count(css(".charm")) == 2
  tab.click("Start over")
  tab.click("Comb it out")
  expect tab.count(css(".charm")) == 0
}

test "starting over combs out this morning's braid, and no other" {
  tab = open_with_braid(monday, [:ladder, :whale])
  tab.click("Tuesday")
  carry(tab, [:cat])
  tab.click("Start over")
  tab.click("Comb it out")
  expect tab.count(css(".charm")) == 0
  tab.click("Monday")
  expect tab.count(css(".charm")) == 2
}

test "starting over spares a morning that another tab has turned to meanwhile" {
  (first, second) = (open_tab("/"), open_tab("/"))
  carry(first, [:ladder])
  first.click("Start over")
  second.click("Tuesday")
  carry(second, [:cat])
  first.click("Comb it out")
  wait(1s)
  expect second.count(css(".charm")) == 1
}

test "starting over combs out nothing once another tab has left its week" {
  (first, second) = (open_tab("/"), open_tab("/"))
  carry(first, [:ladder])
  first.click("Start over")
  go_by_calendar(second, Morning(2, :monday))
  carry(second, [:ladder])
  first.click("Comb it out")
  expect_charms(second, [:ladder])
  go_by_calendar(second, monday)
  expect_charms(second, [:ladder])
}

const nothing_combed = "That braid is no longer here, so nothing was combed out."

test "a yes to Start over erases nothing on another morning, unless the other tab has come back" {
  set_time_limit(120s)
  has_come_back = each(false, true)
  first = open_tab("/")
  carry(first, neat_monday)
  first.click("Start over")
  second = open_tab("/")
  second.click("Tuesday")
  carry(second, [:cat])
  if has_come_back { second.click("Monday") }
  first.click("Comb it out")
  expect toasts_in(first) == if has_come_back { [] } else { [nothing_combed] }

  first.reload()
  first.click("Tuesday")
  expect_charms(first, [:cat])
  first.click("Monday")
  expect_charms(first, if has_come_back { [] } else { neat_monday })
  expect prize_on(first, :monday) == "a gold star"
}

// All the ways for the page to change while it's asking.
type Meanwhile = nothing | other_turns(Morning) | other_crosses | back_or_forward

const meanwhiles: List<Meanwhile> = in_play.map(morning => Meanwhile.other_turns(morning))
  + [:nothing, :other_crosses, :back_or_forward]

fn saved_braid(tab: BrowserTab, morning: Morning) -> Braid {
  Save(tab.stored(:local, week_key(morning.week))).stored.braid(morning)
}

fn saved_braids(tab: BrowserTab) -> List<List<Thing>> {
  in_play.map(morning => saved_braid(tab, morning).carried())
}

test "whatever happens while Start over asks, a yes erases only the braid that's on the screen" {
  set_time_limit(120s)

  // The friend's braid is of the same morning as the player's own.
  tab = open_tab("/?braid={link.encode(well_played(monday))}")
  tab.click("Braid your own")
  other = open_tab("/")
  other.store(:local, "week-2", week_text(in_play[2], [:goose]))
  other.click("Tuesday")
  carry(other, [:cat])
  other.click("Monday")
  carry(tab, [:ladder])
  asked_about = saved_braids(tab)[0]
  tab.click("Start over")

  var shown = monday, is_friends = false, is_asking = true
  for event in [each(meanwhiles), each(meanwhiles)] {
    match event {
      :nothing => {}
      :other_turns(morning) => {
        go_by_bar_or_calendar(other, morning)
        shown = morning
      }
      :other_crosses => carry(other, [picked(saved_braid(other, shown), 0)])
      :back_or_forward => {
        if is_friends { tab.forward() } else { tab.back() }
        is_friends = not is_friends

        // The dialog takes either for a no.
        is_asking = false
      }
    }
  }

  var expected = saved_braids(tab)
  expect tab.is_visible("Comb it out") == is_asking
  if is_asking { tab.click("Comb it out") }
  if is_asking and shown == monday and expected[0] == asked_about { expected[0] = [] }
  expect saved_braids(tab) == expected
  expect toasts_in(tab).has(nothing_combed) == (is_asking and shown != monday)
  expect tab.is_visible("Braid your own") == is_friends
}
