import test_tabs { BrowserTab, css, open_tab }
import ../helpers/braids { friday, played, well_played }
import ../helpers/playing { carry }
import ../helpers/stored { open_with_braid, week_text }
import ../rules/braid { Braid }
import ../rules/cast { Thing }
import ../rules/mornings { Morning }
import ../rules/story { Line }

with test_tabs

// The shapes by which a child would know each trouble, as CSS selectors.
table signs(trouble: Trouble) -> List<Str> {
  :drought   => ["[stroke='#b57b2f']", "[r='28']", "[fill='#fde6b0']"]
  :brambles  => ["[stroke='#3d5a2c']"]
  :sulk      => ["[d^='M236 78']"]
  :gloom     => ["[fill='#4a4d75']", "[fill='#d9a441']"]
  :paperwork => ["[d^='M-8-10H8']"]
  :crows     => ["[fill='#33303f']"]
  :hayloft   => ["[transform^='translate(52 73)'] [fill='#f2c49b']"]
  :frost     => ["[d^='M179 85']", "[d^='M-4 0h8']"]
  :pine      => ["[transform^='translate(98 31)'] [r='34']"]
  :boulders  => ["[fill='#9794ad']"]
  :snoring   => ["[fill='#d5e2f2']"]
  :chill     => ["[fill='#a9d4f5']", "[stroke='#cfe8fb']"]
  :crack     => ["[d^='M176 44']"]
  :hunger    => ["[d^='M10-23']", "[d^='M196 82']"]
  :darkness  => ["[fill='#15122e']", "[stroke='#ffe27a']"]
  :thistles  => ["[fill='#dc8fe0']"]
  :gust      => ["[fill='#fff4d0']"]
  :storm     => ["[fill='#75859c']", "[d^='M238 4']", "[transform$='rotate(-13)']"]
  :serpent   => ["[fill='#79b356']"]
  :seaweed   => ["[stroke='#3f7d3a']"]
  :sandbank  => ["[d^='M-2 104q110']"]
  :leak      => ["[stroke='#4a9be0']"]
  :mast      => ["[transform^='rotate(74'] [fill='#fffaf0']"]
  :tangle    => ["[transform$='rotate(180)'] [fill='#c68b5e']", "[stroke='#96623a']"]
}

// The farmer's face, the Moon's halo and the captain's face.
const heroes = "[fill='#f2c49b'], [r='34'], [fill='#c68b5e']"

// The picture has every sign of these troubles, no sign of any other, and one hero.
fn expect_picture(tab: BrowserTab, picture: Str, troubles: [Trouble]) {
  for sign in troubles.flat_map(signs) { expect tab.count(css("{picture} {sign}")) > 0 }
  others = Trouble.all.filter(trouble => not troubles.has(trouble)).flat_map(signs)
  expect tab.count(css("{picture} :is({others.join(", ")})")) == 0
  expect tab.count(css("{picture} :is({heroes})")) == 1
}

test "the storm still blows and the mast is still down while the captain hangs in the ropes" {
  tab = open_with_braid(friday, [:whale, :cat, :octopus])
  expect_picture(tab, ".tale-sea .scene", [:storm, :mast, :tangle])
  expect_picture(tab, ".tale-moon .scene", [:chill])
}

test "the farmer stays in the hayloft, in the dark, while the frost comes and goes" {
  tab = open_with_braid(friday, [:ladder, :cat, :sheep])
  expect_picture(tab, ".tale-farm .scene", [:gloom, :hayloft, :frost])
  carry(tab, [:kettle])
  expect_picture(tab, ".tale-farm .scene", [:gloom, :hayloft])

  tab.click("Read")
  tab.click(css(".label.tale-farm"))
  expect tab.count(css(".scene")) == 3
  expect_picture(tab, "#passage-0 .scene", [:gloom])
  expect_picture(tab, "#passage-1 .scene", [:gloom, :hayloft])
  expect_picture(tab, "#passage-3 .scene", [:gloom, :hayloft, :frost])
}

fn begun_and_not_mended(lines: [Line]) -> List<Trouble> {
  Trouble.all.filter(trouble => {
    lines.any(line => line.event == :begins(trouble))
      and not lines.any(line => line.event is :mends(mended, _) and mended == trouble)
  })
}

// For each set of troubles that the tale can have at once, a braid that has it. Friday has all the
// troubles, and a braid is followed further only if the tale hasn't stood like that before.
fn every_combination(tale: Tale) -> Map<List<Trouble>, Braid> {
  var found = Map<List<Trouble>, Braid>()
  var seen = Set<(Tale, List<Thing>, List<Trouble>, List<Trouble>)>()
  var braids = Deque<Braid>()
  braids.push_back(Braid(friday))
  while braids.pop_front() is some(braid) and not braid.is_done() {
    _ = found.get_or_insert(begun_and_not_mended(braid.strand(tale).lines), braid)
    for thing in braid.left.things + braid.right.things {
      var next = copy braid
      expect next.cross(thing)
      strand = next.strand(tale)
      things = strand.things.sorted_by(held => Int(held))
      if seen.add((next.middle.tale, things, strand.troubles, strand.snags)) {
        braids.push_back(next)
      }
    }
  }

  found
}

test "a card shows every combination of troubles that can come up" {
  set_time_limit(5m)
  tale = each(Tale.all)
  braids = every_combination(tale)

  // That's any of its six troubles or none, with or without each of its two snags. But the boat
  // never leaks while the captain is tangled, as the octopus would have mended it before he left.
  expect braids.size == 7 * 2 * 2 - if tale == :sea { 2 } else { 0 }
  tab = open_tab("/")
  for troubles, braid in braids {
    tab.store(:local, "week", week_text(braid.morning, braid.carried()))
    expect_picture(tab, ".tale-{tale.name} .scene", troubles)
  }
}

fn expect_picture_book(braid: Braid) {
  tab = open_with_braid(braid.morning, braid.carried())
  for tale in Tale.all {
    tab.click(css(".label.tale-{tale.name}"))
    lines = braid.strand(tale).lines
    for i, line in lines {
      if line.event is not :begins(_) { continue }
      place = lines[..=i].count(told => told.crossing == line.crossing and told.event is :begins(_))
      picture = "#passage-{line.crossing} .scene:nth-child({place})"
      expect_picture(tab, picture, begun_and_not_mended(lines[..=i]))
    }

    expect tab.count(css("li:not(.ending) .scene")) == lines.count(line => line.event is :begins(_))
    if braid.strand(tale).is_happy() { expect_picture(tab, ".ending .scene", []) }
  }
}

test "each picture in the reader shows its tale as it was when that trouble began" (
  morning: Morning,
  picks: [u8; 15],
) {
  set_time_limit(5m)
  expect_picture_book(played(morning, picks))
}

test "each picture of a well played Friday, or a careless one, shows its tale as it then was" {
  set_time_limit(120s)
  expect_picture_book(each(well_played(friday), played(friday, [0; 15])))
}
