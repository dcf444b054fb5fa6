import test_tabs { BrowserTab, css }
import ../helpers { carry, open_saved }

with test_tabs

// The shapes by which a child would know each trouble, as CSS selectors.
table signs(trouble: Trouble) -> List<Str> {
  :drought   => ["[stroke='#b57b2f']", "[r='28']", "[fill='#fde6b0']"]
  :brambles  => ["[stroke='#3d5a2c']"]
  :sulk      => ["[d^='M236 78']"]
  :gloom     => ["[fill='#4a4d75']", "[fill='#d9a441']"]
  :paperwork => ["[d^='M-8-10H8']"]
  :crows     => ["[fill='#33303f']"]
  :hayloft   => ["[transform^='translate(52 73)'] [fill='#f2c49b']"]
  :frost     => ["[d^='M179 85']", "[d^='M-4 0h8']"]
  :pine      => ["[transform^='translate(98 31)'] [r='34']"]
  :boulders  => ["[fill='#9794ad']"]
  :snoring   => ["[fill='#d5e2f2']"]
  :chill     => ["[fill='#a9d4f5']", "[stroke='#cfe8fb']"]
  :crack     => ["[d^='M176 44']"]
  :hunger    => ["[d^='M10-23']", "[d^='M196 82']"]
  :darkness  => ["[fill='#15122e']", "[stroke='#ffe27a']"]
  :thistles  => ["[fill='#dc8fe0']"]
  :gust      => ["[fill='#fff4d0']"]
  :storm     => ["[fill='#75859c']", "[d^='M238 4']", "[transform$='rotate(-13)']"]
  :serpent   => ["[fill='#79b356']"]
  :seaweed   => ["[stroke='#3f7d3a']"]
  :sandbank  => ["[d^='M-2 104q110']"]
  :leak      => ["[stroke='#4a9be0']"]
  :mast      => ["[transform^='rotate(74'] [fill='#fffaf0']"]
  :tangle    => ["[transform$='rotate(180)'] [fill='#c68b5e']", "[stroke='#96623a']"]
}

// The farmer's face, the Moon's halo and the captain's face.
const heroes = "[fill='#f2c49b'], [r='34'], [fill='#c68b5e']"

// The picture has every sign of these troubles, no sign of any other, and one hero.
fn expect_picture(tab: BrowserTab, picture: Str, troubles: [Trouble]) {
  for trouble in Trouble.all {
    for sign in signs(trouble) {
      is_drawn = tab.count(css("{picture} {sign}")) > 0
      expect (trouble, sign, is_drawn) == (trouble, sign, troubles.has(trouble))
    }
  }

  expect tab.count(css("{picture} :is({heroes})")) == 1
}

test "the storm still blows and the mast is still down while the captain hangs in the ropes" {
  tab = open_saved(:friday, [:whale, :cat, :octopus])
  expect_picture(tab, ".tale-sea .scene", [:storm, :mast, :tangle])
  expect_picture(tab, ".tale-moon .scene", [:chill])
}

test "the farmer stays in the hayloft, in the dark, while the frost comes and goes" {
  tab = open_saved(:friday, [:ladder, :cat, :sheep])
  expect_picture(tab, ".tale-farm .scene", [:gloom, :hayloft, :frost])
  carry(tab, [:kettle])
  expect_picture(tab, ".tale-farm .scene", [:gloom, :hayloft])

  tab.click("Read")
  tab.click(css(".label.tale-farm"))
  expect tab.count(css(".scene")) == 3
  expect_picture(tab, "#passage-0 .scene", [:gloom])
  expect_picture(tab, "#passage-1 .scene", [:gloom, :hayloft])
  expect_picture(tab, "#passage-3 .scene", [:gloom, :hayloft, :frost])
}
