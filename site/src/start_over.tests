// What Start over erases, when the page has changed under its question.
import test_tabs { css, open_tab }
import ./helpers { carry, expect_charms, neat_monday, prize_on, toasts_in }

with test_tabs

const nothing_combed = "That braid is no longer here, so nothing was combed out."

test "a yes over another morning erases nothing, unless the other tab has come back" {
  set_time_limit(120s)
  has_come_back = each(false, true)
  first = open_tab("/")
  carry(first, neat_monday)
  first.click("Start over")
  second = open_tab("/")
  second.click("Tuesday")
  carry(second, [:cat])
  if has_come_back { second.click("Monday") }
  first.click("Comb it out")
  expect toasts_in(first) == if has_come_back { [] } else { [nothing_combed] }

  first.reload()
  first.click("Tuesday")
  expect_charms(first, [:cat])
  first.click("Monday")
  expect_charms(first, if has_come_back { [] } else { neat_monday })
  expect prize_on(first, :monday) == "a gold star"
}
