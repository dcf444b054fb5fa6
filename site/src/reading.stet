// Which tale of the braid is being read, and which of its rows is pointed out.
import ./game
import ./rules/braid { Crossing }
import ./rules/cast { Tale }
import ./words/narration { passages }
import ./words/rows { Row, rows_of }

// The strand that was picked to read, and the first crossing of the row that's pointed out in it.
var opened: Tale? = none
pub var bookmark: Int? = none

// A finished braid is always being read, and opens at the tale that was given the last thing.
pub live tale = if @opened is none and game.braid.is_done() {
  game.braid.crossings.last()?.under
} else {
  @opened
}

pub live rows: List<Row> = if @tale is some(tale) {
  rows_of(passages(game.braid.strand(tale)))
} else {
  []
}

pub live marked_crossings =
  @rows.filter(row => @bookmark == row.passage.crossing).flat_map(row => row.crossings())

pub fn open(picked: Tale) {
  game.look_afresh()
  @opened = picked
  @bookmark = none
}

// Opens one of the crossing's two tales, keeping to the one that's being read if it can, and marks
// the crossing's row there. Returns the first crossing of that row.
pub fn open_at(number: Int, crossing: Crossing) -> Int {
  open(if @tale == crossing.over { crossing.over } else { crossing.under })
  row = @rows.first_where(row => row.crossings().has(number)) else panic("it touches this tale")
  mark(row.passage.crossing)
  row.passage.crossing
}

pub fn mark(crossing: Int) { @bookmark = crossing }

pub fn toggle() {
  if @opened is none { open(game.braid.middle.tale) } else { game.look_afresh() }
}

pub fn close() {
  @opened = none
  @bookmark = none
}
