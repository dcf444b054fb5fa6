// A morning's best prize, as three hearts or a gold star.
import icons { Icon }
import ../rules/week { Prize, gold_star }

pub view PrizeMarks(prize: Prize, ...span) {
  words: Text = if prize == gold_star {
    "a gold star"
  } else {
    prize.with_noun("happy ending", "happy endings")
  }

  <span class="prize" role="img" aria-label={words} ...>
    if prize == gold_star {
      <Icon name={icons.star} class="star"/>
    } else {
      for heart in 1..=3 {
        <Icon name={icons.heart} class={if heart <= prize { "won" } else { "unwon" }}/>
      }
    }
  </span>
}
