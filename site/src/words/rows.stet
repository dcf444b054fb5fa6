// The reader's rows. Each is one passage of a tale, or the two of a flying visit told as one.
import ./journeys { flying_visit }
import ./narration { Passage, Remark }

pub data Row {
  passage: Passage,
  // A flying visit begins at its passage's crossing, and ends at this one.
  left_at: Int? = none,
}

pub fn Row.crossings(self) -> List<Int> {
  if @left_at is some(later) { [@passage.crossing, later] } else { [@passage.crossing] }
}

// Whether all that the two passages tell is that a thing came, and that the same thing went.
spec fn is_flying_visit(first: Passage, second: Passage) -> Bool {
  first.remarks.size == 1
    and second.remarks.size == 1
    and first.remarks[0].event is some(:arrives(thing, _))
    and second.remarks[0].event is some(:departs(leaver, _))
    and leaver == thing
}

// Whether the row has both crossings, the thing, and just the sentence for that very journey.
spec fn tells_visit(row: Row, first: Passage, second: Passage) -> Bool {
  row.passage.crossing == first.crossing
    and row.left_at == second.crossing
    and row.passage.remarks.size == 1
    and row.passage.remarks[0].picture is none
    and first.remarks[0].event is some(:arrives(thing, from))
    and second.remarks[0].event is some(:departs(_, to))
    and row.passage.thing == thing
    and row.passage.remarks[0].words == flying_visit(thing, from, to)
}

// Whether the rows are the passages in order, with every flying visit joined and no other change.
spec fn retells(rows: [Row], told: [Passage]) -> Bool {
  row = rows.last() else return told.is_empty()
  last = told.last() else return false
  earlier = rows[..rows.size - 1]
  if told.size >= 2 and is_flying_visit(told[told.size - 2], last) {
    tells_visit(row, told[told.size - 2], last) and retells(earlier, told[..told.size - 2])
  } else {
    row.passage == last and row.left_at is none and retells(earlier, told[..told.size - 1])
  }
}

spec fn has_trouble_or_rescue(passage: Passage) -> Bool {
  passage.remarks.any(said => said.event is some(:begins(_) | :resumes(_) | :mends(_, _)))
}

pub fn rows_of(told: [Passage]) -> List<Row> {
  claim retells(result, told)

  // No crossing is lost or told twice, so each of the tale's charms has a row to go to.
  claim result.flat_map(row => row.crossings()) == told.map(passage => passage.crossing)

  // No trouble or rescue is lost, or parted from the coming or going that led to it. Nor is one
  // told in a flying visit's row, where the visitor would have left before it helped.
  claim result.map(row => row.passage).filter(has_trouble_or_rescue)
    == told.filter(has_trouble_or_rescue)
  claim every row in result {
    row.left_at is none or not has_trouble_or_rescue(row.passage)
  }

  var rows = List<Row>(), at = 0
  while at < told.size {
    invariant 0 <= at <= told.size and retells(rows, told[..at])
    invariant if 0 < at < told.size { not is_flying_visit(told[at - 1], told[at]) }
    invariant rows.flat_map(row => row.crossings()) == told[..at].map(passage => passage.crossing)
    invariant rows.map(row => row.passage).filter(has_trouble_or_rescue)
      == told[..at].filter(has_trouble_or_rescue)

    if at + 1 < told.size and visit_row(told[at], told[at + 1]) is some(visit) {
      rows.push(visit)
      at += 2
    } else {
      rows.push(Row { passage: told[at] })
      at += 1
    }
  }

  rows
}

// Returns none unless a thing comes, and goes again with nothing else to tell. If it mends a
// trouble, that has to be told while it's there, which one sentence leaves no room for.
fn visit_row(first: Passage, second: Passage) -> Row? {
  claim (result is not none) == is_flying_visit(first, second)
  claim if result is some(row) { tells_visit(row, first, second) }
  claim if result is some(row) { not has_trouble_or_rescue(row.passage) }

  [came] = first.remarks else return none
  [went] = second.remarks else return none
  some(:arrives(thing, from)) = came.event else return none
  some(:departs(leaver, to)) = went.event else return none
  if leaver != thing { return none }

  remark = Remark { mood: :plain, words: flying_visit(thing, from, to) }
  Row {
    passage: Passage { crossing: first.crossing, remarks: [remark], thing },
    left_at: second.crossing,
  }
}
