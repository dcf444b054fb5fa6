// One week's five mornings, each with the best that has been made of it.
import icons { Icon }
import ../game
import ../rules/mornings { Morning, Weekday }
import ../saves
import ./calendar { Calendar }
import ./prize_marks { PrizeMarks }

pub view WeekBar() {
  var is_calendar_open = false
  live week = game.braid.morning.week

  <nav aria-label="Mornings">
    <button class="week" aria-haspopup="dialog" on.click={@is_calendar_open = true}>
      <Icon name={icons.calendar_days}/>"Week {@week}"
    </button>
    for day in Weekday.all {
      morning = Morning(@week, day)
      <button
        aria-label={day.label}
        aria-describedby="prize-{day.name}"
        aria-pressed={game.braid.morning == morning}
        on.click={game.go_to(morning)}
      >
        <span>{day.label[..3]}<span class="wide-only">{day.label[3..]}</span></span>
        <PrizeMarks id="prize-{day.name}" prize={saves.year.best(morning)}/>
      </button>
    }
  </nav>
  if @is_calendar_open { <Calendar on.close={@is_calendar_open = false}/> }
}
