import codec
import sha256
import ../helpers/braids { hastily_played }
import ./week { gold_star, prize_for }

fn troubles_of(morning: Morning, tale: Tale) -> List<Trouble> {
  morning.plot().filter(trouble => trouble.tale == tale and trouble.cause is none)
}

fn snags_of(morning: Morning) -> List<Trouble> {
  morning.plot().filter(trouble => trouble.cause is not none)
}

test "each weekday has its number of troubles and snags, and none comes twice in a morning" {
  for morning in all_mornings {
    expect Set.of(morning.plot()).size == morning.plot().size
    expect snags_of(morning).size == [1, 3, 3, 5, 6][Int(morning.day)]
    for tale in Tale.all {
      expect troubles_of(morning, tale).size == [4, 4, 5, 5, 6][Int(morning.day)]
    }
  }
}

test "no tale has the same list of troubles on two mornings" {
  tale = each(Tale.all)
  expect Set.of(all_mornings.map(morning => troubles_of(morning, tale))).size == morning_count
}

test "each weekday has all six ways for the strands to lie" {
  day = each(Weekday.all)
  mornings = all_weeks.map(week => Morning(week, day))
  expect Set.of(mornings.map(it => (it.left(), it.middle(), it.right()))).size == 6
}

test "Mondays use each of the six snags" {
  expect Set.of(all_weeks.flat_map(week => snags_of(Morning(week, :monday)))).size == 6
}

// If this fails, people's saved braids and links would tell other tales. Put the morning back.
test "no morning has changed since the year was made" {
  year = all_mornings.map(it => {
    tales = [it.left(), it.middle(), it.right()].map(tale => tale.name)
    (tales + it.plot().map(trouble => trouble.name)).join(" ")
  })

  expect codec.hex(sha256.sha256(year.join("\n")))
    == "dd044f1cdb757af1f307017546aed0ede40d5ef5bdff53bf1ff0a0cbe8db5c45"
}

test "a hasty player wins the gold star on every Monday and Tuesday, and on no other day" {
  set_time_limit(120s)
  for morning in all_mornings {
    expect (prize_for(hastily_played(morning)) == gold_star) == (morning.day is :monday | :tuesday)
  }
}

test "a hasty player plays the first week as the owner says that she does" {
  week = Weekday.all.map(day => hastily_played(Morning(1, day)))
  expect week.map(prize_for) == [gold_star, gold_star, 2, 1, 0]
  expect week[0].carried() == [
    :lighthouse, :honeypot, :cloud, :kettle, :goose, :star, :whale, :star, :cat, :octopus, :sheep,
    :owl, :honeypot, :cloud, :lighthouse,
  ]
  expect week[4].carried() == [
    :lighthouse, :goose, :star, :whale, :ladder, :lighthouse, :kettle, :sheep, :kettle, :octopus,
    :honeypot, :owl, :sheep, :owl, :cat,
  ]
}
