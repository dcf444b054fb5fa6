// Grandmother's speech, and the buttons that ask something of her.
import icons { Icon }
import ../art/portrait { Portrait }
import ../game
import ../reading
import ../rules/braid { braid_length }
import ../sharing
import ../words/asides { advice, aside, longest_aside, musing, welcome }

live speech: Text = if sharing.friends_braid is not none {
  welcome
} else {
  game.prospect.map(musing) else game.hint.map(advice) else aside(game.braid)
}

pub view Grandmother() {
  twists = game.braid.twists().with_noun("twist", "twists")

  <section class="grandmother">
    <Portrait/>
    <p class="speech" aria-live="polite" data-longest={longest_aside}><span>{@speech}</span></p>
    <div class="requests" tabindex="-1">
      <p class="count">"{game.braid.crossings.size} of {braid_length} crossings · {twists}"</p>
      <div class="buttons">
        if sharing.friends_braid is not none {
          <button class="primary" on.click={game.go_to(game.braid.morning)}>
            "Braid your own"
          </button>
        } else {
          if not game.braid.is_done() { <HelpButtons/> }
          <UnbraidButtons/>
          if game.braid.is_done() { <BellButtons/> }
        }
      </div>
    </div>
  </section>
}

view HelpButtons() {
  <button on.click={game.ask_for_hint()}><Icon name={icons.lightbulb}/>"Hint"</button>
  <button class.primary={reading.tale is not none} on.click={reading.toggle()}>
    if reading.tale is none { <Icon name={icons.book_open}/>"Read" } else { "Braid on" }
  </button>
}

view UnbraidButtons() {
  live is_unbraided = game.braid.crossings.is_empty()

  <button disabled={@is_unbraided} on.click={game.undo()}><Icon name={icons.undo_2}/>"Undo"</button>
  <button disabled={@is_unbraided} on.click={game.comb_out()}>"Start over"</button>
}

view BellButtons() {
  <button on.click={sharing.copy_link(game.braid)}><Icon name={icons.link}/>"Copy link"</button>
  if game.braid.morning.next() is some(next) {
    <button class="primary" on.click={game.go_to(next)}>
      if next.day == :monday { "On to week {next.week}" } else { "On to {next.day.label}" }
    </button>
  }
}
