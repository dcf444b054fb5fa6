import test_tabs { css, open_tab, wait }
import ./helpers/playing { carry, prize_on }
import ./rules/cast { Thing }

with test_tabs

test "the page opens on three tales, and says what each needs" {
  tab = open_tab("/")
  expect tab.texts(css(".tale h2"))
    == ["The Farmer’s Turnip", "The Stranded Moon", "The Captain’s Parcel"]
  expect tab.texts(css(".need strong")) == ["wet", "tall", "sweet"]
  expect tab.texts(css(".tale-moon .later")) == ["then warm, strong, sticky"]
  expect tab.texts(css(".wanted.tale-moon")) == ["tall", "tall"]
  expect tab.texts(css(".wanted.tale-sea")) == ["sweet"]
  expect tab.is_disabled("Carry the owl") and not tab.is_disabled("Carry the whale")
  expect tab.count(css(".thing .missed")) == 1 and tab.is_visible(css("#about-ladder .missed"))
}

test "a crossing swaps two tales, and moves one thing between them" {
  tab = open_tab("/")
  carry(tab, [:ladder])
  expect tab.texts(css(".tale h2"))
    == ["The Stranded Moon", "The Farmer’s Turnip", "The Captain’s Parcel"]
  expect tab.texts(css(".tale-farm .noun")) == ["Goose", "Sheep", "Honeypot"]
  expect tab.texts(css(".tale-moon .noun"))
    == ["Little star", "Owl", "Rain cloud", "Fiddling cat", "Ladder"]
  expect tab.texts(css(".tale-farm .plight")) == ["The farmer is stuck in the hayloft."]
  expect tab.texts(css(".need strong")) == ["warm", "tall", "sweet"]
  expect tab.attribute(css(".tale-farm .scene"), "data-troubles") == "drought hayloft"
  expect tab.has_text(css(".tale-moon .latest"), "Down came the Moon")
  expect tab.texts(css(".news b")) == ["The Stranded Moon", "The Farmer’s Turnip"]
  expect tab.texts(css(".place small")) == ["would twist", "gets what you carry"]
  expect tab.count(css(".thing .missed")) == 0
}

test "README.md's example plays as shown" {
  tab = open_tab("/")
  expect tab.texts(css("[data-place=middle] :is(.plight, .need)"))
    == ["The Moon is caught in a pine tree.", "Needs something tall"]
  carry(tab, [:ladder])
  expect tab.has_text(
    css(".tale-moon .latest"),
    "Down came the Moon, bump, bump, bump, a rung at a time.",
  )
  expect tab.texts(css("[data-place=middle] .plight")) == ["The farmer is stuck in the hayloft."]
  carry(tab, [:lighthouse])
  expect tab.attribute(css(".tale-farm .scene"), "data-troubles") == "drought"

  carry(tab, [
    :cloud, :sheep, :cloud, :star, :honeypot, :whale, :honeypot, :goose, :honeypot, :goose, :cloud,
    :kettle, :owl,
  ])
  expect tab.has_text(
    css(".speech"),
    "There’s the bell! Three happy endings, and not a hair out of place.",
  )
  expect prize_on(tab, :monday) == "a gold star" and tab.is_visible("On to Tuesday")
  expect tab.texts(css("[aria-selected=true] b")) == ["The Captain’s Parcel"]
}

test "a click is ignored while the cards are sliding" {
  tab = open_tab("/")
  tab.click("Carry the ladder")
  tab.click("Carry the whale")
  wait(1s)
  expect tab.texts(css(".tale-sea .noun")).has("Whale")
}

test "each thing's button has its own picture" {
  tab = open_tab("/")
  for thing in Thing.all {
    expect tab.count(css("[aria-label='Carry the {thing.noun}'] [data-thing={thing.name}]")) == 1
  }
}

test "the page fits the window, and holds still under the pointer" {
  set_time_limit(120s)
  tab = open_tab("/")
  tab.resize(each(360, 800, 1180), 800)
  expect not tab.overflows_horizontally(css(".page"))
  before = tab.bounding_box(css(".speech")).height
  tab.hover("Carry the goose")
  expect tab.bounding_box(css(".speech")).height == before
  tab.click("Read")
  expect not tab.overflows_horizontally(css(".page"))
}

test "random clicking breaks nothing" {
  set_time_limit(120s)
  open_tab("/").run_random_steps(80)
}
