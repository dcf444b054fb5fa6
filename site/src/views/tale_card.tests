import test_tabs { BrowserTab, css }
import ../helpers/braids { friday, played, some_mornings, well_played }
import ../helpers/playing { carry }
import ../helpers/stored { open_with_braid }
import ../rules/braid { Braid }
import ../words/listener { expect_told_truly }

with test_tabs

fn expect_cards(tab: BrowserTab, braid: Braid) {
  strands = [braid.left, braid.middle, braid.right]
  expect tab.texts(css(".tale h2")) == strands.map(strand => copy strand.tale.title)
  for strand in strands {
    card = ".tale.tale-{strand.tale.name}"
    expect tab.texts(css("{card} .noun")).map(noun => noun.lower_ascii())
      == strand.things.map(thing => copy thing.noun)
    expect tab.texts(css("{card} .quality"))
      == strand.things.flat_map(thing => [copy thing.first.name, copy thing.second.name])
    expect tab.texts(css("{card} .thing:has(.missed) .noun")).map(noun => noun.lower_ascii())
      == strand.things
        .filter(thing => strand.snag_for(thing) is not none)
        .map(thing => copy thing.noun)
    expect tab.count(css("{card} .thing:disabled"))
      == if strand.tale == braid.middle.tale { strand.things.size } else { 0 }
    expect tab.texts(css("{card} .need, {card} .later")).join(", ") == needs_of(strand)
    expect tab.attribute(css("{card} .scene"), "data-tale") == strand.tale.name
    pictured = tab.attribute(css("{card} .scene"), "data-troubles") else panic("no label")
    expect pictured.words().list().last() == strand.troubles.first()?.name
  }

  expect tab.has_text(css(".speech"), "All three mended") == (braid.happy_endings() == 3)
}

fn needs_of(strand: Strand) -> Text {
  needs = strand.troubles.map(trouble => trouble.need.name)
  match needs.size {
    0 => "All is well, keep it so until the bell"
    1 => "Needs something {needs[0]}, and that’s all"
    else => "Needs something {needs[0]}, then {needs[1..].join(", ")}"
  }
}

// The reader takes the cards' place at the last crossing, so this stops short of it.
fn follow_on_the_cards(whole: Braid) {
  tab = open_with_braid(whole.morning, [])
  var braid = Braid(whole.morning)
  var heard = Tale.all.map(tale => latest(tab, tale))
  for crossing in whole.crossings[..14] {
    carry(tab, [crossing.thing])
    expect braid.cross(crossing.thing)
    expect_cards(tab, braid)
    for tale in [crossing.over, crossing.under] {
      heard[Int(tale)] += latest(tab, tale)
      expect_told_truly(braid, tale, heard[Int(tale)])
    }
  }
}

// Phones and screen readers get the same sentences from the news.
fn latest(tab: BrowserTab, tale: Tale) -> List<Text> {
  sentences = tab.texts(css(".tale-{tale.name} .latest span"))
  expect tab.texts(css(".news .tale-{tale.name} span")) == sentences
  sentences
}

test "the cards show and tell all of a well played morning" {
  set_time_limit(120s)
  follow_on_the_cards(well_played(each(some_mornings)))
}

test "the cards show and tell all of a careless morning, whose snags pile up" {
  set_time_limit(120s)
  follow_on_the_cards(played(friday, [0, 5, 1, 4, 0, 6, 2, 3, 0, 7, 1, 5, 0, 4, 2]))
}

// Each of the `inner` elements lies within the `outer` one that's at the same place in its list.
fn expect_inside(tab: BrowserTab, inner: Str, outer: Str) {
  boxes = tab.bounding_boxes(css(outer))
  for i, words in tab.bounding_boxes(css(inner)) {
    // A letter's box may be a little taller than its line.
    expect words.y >= boxes[i].y - 2.0
      and words.y + words.height <= boxes[i].y + boxes[i].height + 2.0
  }
}

test "the cards have room for their words, however wide the window is" {
  set_time_limit(120s)
  tab = open_with_braid(friday, [:ladder, :lighthouse, :star])
  for width in [320, 340, 360, 414, 719, 720, 900, 1149, 1150, 1600] {
    tab.resize(width, 800)
    expect_inside(tab, ".tale h2 span", ".tale h2")
    expect_inside(tab, ".place small", ".place:has(small)")
    expect not tab.overflows_horizontally(
      css(".place, .tale h2, .needs, .thing, .noun, .qualities")
    )
  }
}
