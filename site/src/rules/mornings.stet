// The mornings of the school year. Each weekday has more to mend than the last, or more snags.
import json { Json }
import ./cast { Tale }
import ./troubles { Trouble }

pub const week_count = 40
pub type WeekNumber = Int where 1 <= it <= week_count
pub const all_weeks: List<WeekNumber> = List.filled_by(week_count, i => WeekNumber(i + 1))

pub table Weekday | label: Str {
  monday          | "Monday"
  tuesday         | "Tuesday"
  wednesday       | "Wednesday"
  thursday        | "Thursday"
  friday          | "Friday"
}

pub data Morning { week: WeekNumber, day: Weekday }
pub Morning is Json

pub fn Morning.new(week: WeekNumber, day: Weekday) -> Morning { Morning { week, day } }

pub const morning_count = week_count * 5

pub const all_mornings: List<Morning> =
  List.filled_by(morning_count, i => Morning(i / 5 + 1, Weekday.all[i % 5]))

// How many mornings of the year come before this one.
pub fn Morning.index(self) -> Int { (@week - 1) * 5 + Int(@day) }

pub fn Morning.next(self) -> Morning? { all_mornings.get(@index() + 1) }

// How the strands lie before the first crossing.
pub fn Morning.left(self) -> Tale { timetable[@index()].left }
pub fn Morning.middle(self) -> Tale { timetable[@index()].middle }
pub fn Morning.right(self) -> Tale { timetable[@index()].right }

// Lists the farm's troubles in order, then the Moon's, then the sea's, and then the snags.
pub fn Morning.plot(self) -> List<Trouble> {
  claim result.size <= Trouble.all.size

  timetable[@index()].plot
}

data Setting { left: Tale, middle: Tale, right: Tale, plot: List<Trouble> }
  where left != middle and middle != right and right != left and plot.size <= Trouble.all.size

// Saves and links hold only what was carried, so a line of this file must never change. Each has
// the morning's name, how its strands lie, and the four parts of its plot. The build reads it.
const timetable_text: Str = embed "timetable.txt"

type Timetable = List<Setting> where it.size == morning_count

const timetable: Timetable =
  all_mornings.map(morning => read_setting(morning) else panic("timetable.txt has a mistake"))

fn read_setting(morning: Morning) -> Setting? {
  line = timetable_text.lines()[morning.index()]
  (lie, some(troubles)) =
    (try line.strip_prefix("{morning.week} {morning.day.name} |")).cut('|') else return none
  [left, middle, right] = lie.words().list().map(Tale.from_name) else return none
  var plot = List<Trouble>()
  for name in troubles.words() {
    if name != "|" { plot.push(try Trouble.from_name(name)) }
  }

  Setting { left: try left, middle: try middle, right: try right, plot }
}
