import test_tabs { BrowserTab, css, open_tab }
import ../helpers/braids { neat_monday, played, replayed, some_mornings, well_played }
import ../helpers/playing { carry }
import ../helpers/stored { open_with_braid }
import ../rules/braid { Braid }
import ../rules/cast { Thing }
import ../rules/mornings { Morning }
import ../words/listener { expect_told_truly }

with test_tabs

test "a strand can be read so far, and the braiding taken up again" {
  tab = open_tab("/")
  carry(tab, [:ladder, :lighthouse, :cloud])
  tab.click("Read")
  tab.click(css(".label.tale-moon"))
  expect tab.texts(css(".label small")) == ["4 troubles left", "3 troubles left", "4 troubles left"]
  expect tab.texts(css(".bead small")) == ["Crossing 1", "Crossing 3"]
  expect tab.texts(css("#passage-3 .prose"))
    == ["The rain cloud felt a change in the weather, and went drifting off to the sea."]
  expect tab.attribute(css("#passage-3 [data-thing]"), "data-thing") == "cloud"
  expect tab.attribute(css("#passage-1 .scene"), "data-troubles") == "chill"
  expect tab.count(css(".ending")) == 0

  // Only the Moon's strand, and the charms of its crossings, stay bright.
  expect tab.count(css(".lock.dim")) == 4 and tab.count(css(".lock.dim.tale-moon")) == 0
  expect tab.count(css(".loose-end.dim")) == 2
  expect tab.attribute(css(".charm.dim [data-thing]"), "data-thing") == "lighthouse"

  tab.click("Braid on")
  carry(tab, [:sheep])
  expect tab.count(css(".dim")) == 0
}

test "a charm opens its passage, and keeps to the strand that's being read if it can" {
  tab = open_tab("/")
  carry(tab, [:ladder, :lighthouse, :cloud])
  tab.click(css(".charm [data-thing=lighthouse]"))
  expect tab.has_text(css(".tale-farm li.marked"), "the lighthouse came stumping in")
  tab.click(css(".charm [data-thing=ladder]"))
  expect tab.has_text(css(".tale-farm li.marked"), "went striding off to Midnight Hill")
}

test "a well played morning has three happy endings" {
  tab = open_tab("/")
  carry(tab, neat_monday)
  expect tab.has_text(css(".speech"), "Three happy endings, and not a hair out of place.")
  expect tab.texts(css(".label small")) == ["ends happily", "ends happily", "ends happily"]
  tab.click(css(".label.tale-sea"))
  expect tab.has_text(css(".ending"), "Three ribbons, my dear.")
  expect tab.count(css(".thing")) == 0
}

test "the bell ends unfinished tales too, and undo goes back to the last crossing" {
  tab = open_tab("/")
  carry(tab, [:goose; 15])
  expect tab.has_text(css(".speech"), "What a glorious muddle.")
  tab.click(css(".label.tale-moon"))
  expect tab.has_text(css(".ending"), "the Moon was still caught in a pine tree")
  tab.click("Undo")
  expect tab.has_text(css(".speech"), "Last one") and tab.count(css(".thing")) == 12
}

// The crossings that each row after the opening should have, worked out from the braid itself.
fn expected_rows(braid: Braid, tale: Tale) -> List<List<Int>> {
  var rows = List<List<Int>>()
  var visitor: Thing? = none
  for i, crossing in braid.crossings {
    if crossing.over != tale and crossing.under != tale { continue }
    if crossing.over == tale and visitor == crossing.thing {
      rows[rows.size - 1].push(i + 1)
    } else {
      rows.push([i + 1])
    }

    has_helped =
      braid.strand(tale).lines.any(line => line.crossing == i + 1 and line.event is :mends(_, _))
    visitor = if crossing.under == tale and not has_helped { crossing.thing } else { none }
  }

  rows
}

fn expect_whole_tales(tab: BrowserTab, braid: Braid) {
  if not braid.is_done() { tab.click("Read") }
  for tale in Tale.all {
    strand = braid.strand(tale)
    tab.click(css(".label.tale-{tale.name}"))
    sentences = tab.texts(css(".passages .prose span"))
    expect_told_truly(braid, tale, sentences)
    rows = expected_rows(braid, tale)
    expect sentences.size == 1 + strand.lines.size - rows.count(numbers => numbers.size == 2)
    expect tab.count(css(".passages .mood-relief"))
      == strand.lines.count(line => line.event is :mends(_, _))
    for line in strand.lines {
      :begins(trouble) = line.event else continue
      expect tab.count(css("#passage-{line.crossing} [data-troubles$={trouble.name}]")) == 1
    }

    expect tab.count(css(".scene[data-tale={tale.name}]")) == tab.count(css(".scene"))
    expect tab.texts(css(".ending p")) == if braid.is_done() { [ending(strand)] } else { [] }
    expect tab.count(css(".ending .scene"))
      == if braid.is_done() and strand.is_happy() { 1 } else { 0 }

    for numbers in rows {
      expect tab.attribute(css("#passage-{numbers[0]} .bead [data-thing]"), "data-thing")
        == braid.crossings[numbers[0] - 1].thing.name
    }

    expect tab.texts(css(".bead small:not(.pair), .pair .sr-only"))
      == rows.map(numbers => match numbers {
        [first, second] => "Crossings {first} and {second}"
        else => "Crossing {numbers[0]}"
      })
  }
}

test "each strand of any braid shows every arrival, departure and rescue" (
  morning: Morning,
  picks: [u8; 15],
) {
  set_time_limit(5m)
  braid = played(morning, picks)
  expect_whole_tales(open_with_braid(morning, braid.carried()), braid)
}

test "each strand of a well played morning shows all that happened, halfway and at the bell" {
  set_time_limit(120s)
  morning = each(some_mornings)
  carried = well_played(morning).carried()[..each(8, 15)]
  braid = replayed(morning, carried)
  expect_whole_tales(open_with_braid(morning, carried), braid)
}
