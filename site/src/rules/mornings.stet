// The five school mornings. Each has more to mend than the last, or more snags to step round.
import ./cast { Tale }
import ./troubles { Trouble }

// The columns say how the strands lie before the first crossing.
pub table Morning | label: Str  | left: Tale | middle: Tale | right: Tale {
  monday          | "Monday"    | :farm      | :moon        | :sea
  tuesday         | "Tuesday"   | :sea       | :farm        | :moon
  wednesday       | "Wednesday" | :moon      | :sea         | :farm
  thursday        | "Thursday"  | :farm      | :sea         | :moon
  friday          | "Friday"    | :sea       | :moon        | :farm
}

pub fn Morning.next(self) -> Morning? { Morning.all.get(Int(self) + 1) }

// Lists the farm's troubles in order, then the Moon's, then the sea's, and then the snags.
pub fn Morning.plot(self) -> List<Trouble> {
  claim result.size <= Trouble.all.size

  parts: List<List<Trouble>> = match self {
    :monday => [
      [:drought, :crows, :gloom, :sulk],
      [:pine, :chill, :boulders, :crack],
      [:serpent, :leak, :seaweed, :gust],
      [:hayloft],
    ]
    :tuesday => [
      [:brambles, :paperwork, :sulk, :drought],
      [:chill, :crack, :boulders, :hunger],
      [:gust, :seaweed, :serpent, :sandbank],
      [:frost, :darkness, :mast],
    ]
    :wednesday => [
      [:sulk, :paperwork, :drought, :gloom, :crows],
      [:snoring, :crack, :hunger, :pine, :chill],
      [:seaweed, :storm, :gust, :leak, :sandbank],
      [:hayloft, :thistles, :tangle],
    ]
    :thursday => [
      [:paperwork, :drought, :sulk, :crows, :gloom],
      [:crack, :chill, :snoring, :pine, :hunger],
      [:sandbank, :storm, :gust, :seaweed, :serpent],
      [:frost, :darkness, :thistles, :mast, :tangle],
    ]
    :friday => [
      [:gloom, :crows, :paperwork, :sulk, :brambles, :drought],
      [:boulders, :crack, :chill, :snoring, :hunger, :pine],
      [:storm, :gust, :leak, :seaweed, :sandbank, :serpent],
      [:hayloft, :frost, :darkness, :thistles, :mast, :tangle],
    ]
  }

  parts.flat_map(part => part)
}

// No trouble comes twice in a morning.
expect Morning.all.all(morning => Set.of(morning.plot()).size == morning.plot().size)

expect Morning.all.map(morning => morning.plot().count(trouble => trouble.cause is none))
  == [12, 12, 15, 15, 18]

expect Morning.all.map(morning => morning.plot().count(trouble => trouble.cause is not none))
  == [1, 3, 3, 5, 6]
