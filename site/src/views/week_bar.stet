// The five mornings, each with the best that has been made of it.
import icons { Icon }
import ../game
import ../rules/mornings { Morning, Weekday }
import ../rules/week { Prize, gold_star }
import ../saves

pub view WeekBar() {
  <nav aria-label="Mornings">
    for day in Weekday.all {
      morning = Morning(game.braid.morning.week, day)
      <button
        aria-label={day.label}
        aria-describedby="prize-{day.name}"
        aria-pressed={game.braid.morning == morning}
        on.click={game.go_to(morning)}
      >
        <span>{day.label[..3]}<span class="wide-only">{day.label[3..]}</span></span>
        <PrizeMarks day={day} prize={saves.year.best(morning)}/>
      </button>
    }
  </nav>
}

view PrizeMarks(day: Weekday, prize: Prize) {
  words: Text = if prize == gold_star {
    "a gold star"
  } else {
    prize.with_noun("happy ending", "happy endings")
  }

  <span id="prize-{day.name}" class="prize" role="img" aria-label={words}>
    if prize == gold_star {
      <Icon name={icons.star} class="star"/>
    } else {
      for heart in 1..=3 {
        <Icon name={icons.heart} class={if heart <= prize { "won" } else { "unwon" }}/>
      }
    }
  </span>
}
