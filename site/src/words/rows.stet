// The reader's rows. Each is one passage of a tale, or the two of a flying visit told as one.
import ./journeys { flying_visit }
import ./narration { Passage, Remark }

pub data Row {
  passage: Passage,
  // A flying visit begins at its passage's crossing, and ends at this one.
  left_at: Int? = none,
}

pub fn Row.crossings(self) -> List<Int> {
  if @left_at is some(later) { [@passage.crossing, later] } else { [@passage.crossing] }
}

pub fn rows_of(told: [Passage]) -> List<Row> {
  var rows = List<Row>(), at = 0
  while at < told.size {
    if at + 1 < told.size and visit_row(told[at], told[at + 1]) is some(visit) {
      rows.push(visit)
      at += 2
    } else {
      rows.push(Row { passage: told[at] })
      at += 1
    }
  }

  rows
}

// Returns none unless a thing comes, and goes again with nothing else to tell. If it mends a
// trouble, that has to be told while it's there, which one sentence leaves no room for.
fn visit_row(first: Passage, second: Passage) -> Row? {
  [came] = first.remarks else return none
  [went] = second.remarks else return none
  some(:arrives(thing, from)) = came.event else return none
  some(:departs(leaver, to)) = went.event else return none
  if leaver != thing { return none }

  remark = Remark { mood: :plain, words: flying_visit(thing, from, to) }
  Row {
    passage: Passage { crossing: first.crossing, remarks: [remark], thing },
    left_at: second.crossing,
  }
}
