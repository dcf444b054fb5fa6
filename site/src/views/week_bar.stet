// The five mornings, each with the best that has been made of it.
import icons { Icon }
import ../game
import ../rules/mornings { Morning }
import ../rules/week { Prize, gold_star }

pub view WeekBar() {
  <nav aria-label="Mornings">
    for morning in Morning.all {
      <button
        aria-label={morning.label}
        aria-describedby="prize-{morning.name}"
        aria-pressed={game.braid.morning == morning}
        on.click={game.go_to(morning)}
      >
        <span>{morning.label[..3]}<span class="wide-only">{morning.label[3..]}</span></span>
        <PrizeMarks morning={morning} prize={game.progress.best(morning)}/>
      </button>
    }
  </nav>
}

view PrizeMarks(morning: Morning, prize: Prize) {
  words: Text = if prize == gold_star {
    "a gold star"
  } else {
    prize.with_noun("happy ending", "happy endings")
  }

  <span id="prize-{morning.name}" class="prize" role="img" aria-label={words}>
    if prize == gold_star {
      <Icon name={icons.star} class="star"/>
    } else {
      for heart in 1..=3 {
        <Icon name={icons.heart} class={if heart <= prize { "won" } else { "unwon" }}/>
      }
    }
  </span>
}
