import test_tabs { BrowserTab, css, open_tab, wait }
import ../helpers/braids {
  first_week, friday, hastily_played, monday, neat_monday, some_mornings, thursday, well_played,
}
import ../helpers/playing { carry, go_by_calendar, prize_on }
import ../helpers/stored { open_with_braid }
import ../rules/cast { Thing }
import ../rules/mornings { Morning }

with test_tabs

test "Grandmother says what a thing would do before it's carried" {
  tab = open_tab("/")
  tab.hover("Carry the ladder")
  expect tab.texts(css(".speech")) == [
    "The ladder, to Midnight Hill? That’s just what is needed there. Mind, it would leave the farmer stuck in the hayloft.",
  ]
  carry(tab, [:ladder])
  expect tab.has_text(css(".speech"), "The strand that crossed lies in the middle now")
  tab.focus("Carry the whale")
  expect tab.texts(css(".speech"))
    == ["The whale, to the farm? That wouldn’t mend anything just yet."]
}

test "she counts the troubles that one crossing would set rolling" {
  tab = open_tab("/")
  carry(tab, [:sheep])
  tab.focus("Carry the rain cloud")
  expect tab.has_text(css(".speech"), "see 2 troubles mended")
}

test "the bell opens the tale that was given the last thing, and leads on to the next morning" {
  day = each(0..10)
  braid = well_played(some_mornings[day])
  tab = open_with_braid(braid.morning, braid.carried())
  expect tab.texts(css("[aria-selected=true] b")) == [braid.crossings[14].under.title]
  onward = [
    "On to Tuesday", "On to Wednesday", "On to Thursday", "On to Friday", "On to week 2",
    "On to Tuesday", "On to Wednesday", "On to Thursday", "On to Friday", "",
  ]
  expect tab.texts(css(".buttons .primary")).join("") == onward[day]
  expect tab.has_text(css(".speech"), "myself. And now it’s the holidays!") == (day == 9)
}

test "her hints keep their promise" {
  set_time_limit(120s)
  tab = open_tab("/")
  tab.click("Friday")
  for _ in 0..15 {
    expect tab.count(css(".hinted")) == 0
    tab.click("Hint")
    expect tab.has_text(css(".speech"), "I can see 3 happy endings that way.")
    hinted = tab.texts(css(".hinted .noun"))[0].lower_ascii()
    expect tab.has_text(css(".speech"), "I’d carry the {hinted}.")
    tab.click(css(".hinted"))
    wait(1s)
  }

  expect prize_on(tab, :friday) == "a gold star"
}

test "one hint never promises less than the last" {
  tab = open_with_braid(friday, [:sheep, :star, :lighthouse])
  for _ in 0..2 {
    tab.click("Hint")
    expect tab.has_text(css(".speech"), "I can see 3 happy endings that way.")
    tab.click(css(".hinted"))
    wait(1s)
  }
}

test "a hint promises no more than can still be won" {
  tab = open_with_braid(monday, neat_monday[..7] + List.filled(7, Thing.owl))
  tab.click("Hint")
  expect tab.has_text(css(".speech"), "I can see 1 happy ending that way.")
  tab.click(css(".hinted"))
  expect prize_on(tab, :monday) == "1 happy ending"
}

test "a hint goes when the braid changes under it" {
  tab = open_tab("/")
  carry(tab, [:ladder])
  tab.click("Read")
  tab.click("Hint")
  expect tab.count(css(".hinted")) == 1
  tab.click(each("Undo", "Tuesday"))
  expect tab.count(css(".hinted")) == 0
}

test "she carries on braiding when all three are mended early" {
  tab = open_with_braid(monday, neat_monday[..14])
  expect tab.has_text(css(".speech"), "All three mended") and tab.count(css(".thing")) == 12
}

test "she owns up when it's too late for a happy ending" {
  tab = open_tab("/")
  carry(tab, [:goose; 14])
  tab.click("Hint")
  expect tab.has_text(css(".speech"), "I can’t see a happy ending from here")
}

test "she sees the happy endings again once a hopeless braid is combed out" {
  tab = open_with_braid(monday, [:goose; 14])
  tab.click("Hint")
  tab.click("Start over")
  tab.click("Comb it out")
  tab.click("Hint")
  expect tab.has_text(css(".speech"), "I can see 3 happy endings that way.")
}

fn ask(tab: BrowserTab) -> Text {
  tab.click("Hint")
  tab.texts(css(".speech")).join("")
}

fn follow_hints_to_the_bell(tab: BrowserTab) {
  while tab.is_visible("Hint") {
    tab.click("Hint")
    tab.click(css(".hinted"))
    wait(1s)
  }
}

test "after Friday's octopus she sees all three happy endings, but no gold star" {
  set_time_limit(120s)
  tab = open_with_braid(friday, [:octopus])
  expect ask(tab) == "If it were me, I’d carry the ladder. I can see 3 happy endings that way."
  follow_hints_to_the_bell(tab)
  expect prize_on(tab, :friday) == "3 happy endings"
}

const gold_promise = "I can see 3 happy endings that way. The gold star can be won, too!"

test "of things that tie, a hint names the first on the cards" {
  set_time_limit(120s)
  tab = open_tab("/")

  // The ladder ties with the lighthouse.
  expect ask(tab) == "If it were me, I’d carry the ladder. {gold_promise}"

  // And here with the goose and the honeypot.
  tab.click("Friday")
  carry(tab, [:octopus])
  expect ask(tab) == "If it were me, I’d carry the ladder. I can see 3 happy endings that way."
}

test "of the things that keep Thursday's gold star, she names the one that mends something" {
  set_time_limit(120s)
  tab = open_with_braid(thursday, [:sheep, :cloud])
  expect ask(tab) == "If it were me, I’d carry the sheep. {gold_promise}"
  follow_hints_to_the_bell(tab)
  expect prize_on(tab, :thursday) == "a gold star"
}

test "she finds the one happy ending that's left in a muddled Friday" {
  tab = open_with_braid(friday, [
    :octopus, :goose, :octopus, :goose, :octopus, :star, :kettle, :sheep,
  ])
  expect ask(tab) == "If it were me, I’d carry the kettle. I can see 1 happy ending that way."
}

test "a hopeless Monday has a gold star in it again once it's combed out" {
  tab = open_with_braid(monday, [:goose; 14])
  expect ask(tab)
    == "If it were me, I’d carry the lighthouse. But I can’t see a happy ending from here, unless we undo a little."
  tab.click("Start over")
  tab.click("Comb it out")
  expect ask(tab) == "If it were me, I’d carry the ladder. {gold_promise}"
}

test "asking and undoing don't change the hint that a braid gets" {
  set_time_limit(120s)
  tab = open_with_braid(friday, [:sheep, :star, :lighthouse])
  tab.click("Hint")
  tab.click(css(".hinted"))
  wait(1s)
  first = ask(tab)
  tab.reload()
  expect ask(tab) == first
  tab.click("Undo")
  tab.click("Hint")
  tab.click(css(".hinted"))
  expect ask(tab) == first
}

test "week 1's hardest hint promises two happy endings" {
  set_time_limit(120s)
  tab = open_with_braid(friday, [:lighthouse, :star])
  expect ask(tab).ends_with("I can see 2 happy endings that way.")
}

// What the reader's three tabs say, and how many things are marked as ones that will be missed.
fn expect_opening(tab: BrowserTab, troubles: Int, snags: Int) {
  expect tab.count(css(".charm")) == 0 and tab.count(css(".thing .missed")) == snags
  tab.click("Read")
  expect tab.texts(css(".label small")) == List.filled(3, "{troubles} troubles left")
  tab.click("Braid on")
}

test "a hasty week goes from gold stars to no hearts, and the next starts gently again" {
  set_time_limit(120s)
  tab = open_tab("/")
  for morning in first_week[1..] {
    tab.click(morning.day.label)
    carry(tab, hastily_played(morning).carried())
  }

  expect first_week[1..].map(it => prize_on(tab, it.day) else "")
    == ["a gold star", "2 happy endings", "1 happy ending", "0 happy endings"]
  tab.click("On to week 2")
  expect tab.is_visible("Week 2") and tab.attribute("Monday", "aria-pressed") == "true"
  expect_opening(tab, 4, 1)
}

test "her hints win the last morning's gold star, and then it's the holidays" {
  set_time_limit(120s)
  tab = open_tab("/")
  go_by_calendar(tab, Morning(40, :friday))
  expect_opening(tab, 6, 6)
  expect ask(tab).ends_with(gold_promise)
  follow_hints_to_the_bell(tab)
  expect tab.texts(css(".speech")) == [
    "There’s the bell! Three happy endings, and not a hair out of place. I couldn’t have told it better myself. And now it’s the holidays!",
  ]
  expect tab.texts(css(".buttons button")) == ["Undo", "Start over", "Copy link"]

  tab.click("Start over")
  tab.click("Comb it out")
  tab.click("Week 40")
  expect tab.count(css("[aria-label='Week 40, Friday'] .star")) == 1
  expect tab.texts(css(".tally")) == ["1 of 200 gold stars"]
}

test "the holidays come however the last braid turns out" {
  last = Morning(40, :friday)
  tab = open_with_braid(last, [:owl; 15])
  expect tab.has_text(css(".speech"), "a nice outing. And now it’s the holidays!")
}
