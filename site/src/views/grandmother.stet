// Grandmother's speech, and the buttons that ask something of her.
import icons { Icon }
import ../art/portrait { Portrait }
import ../game
import ../rules/braid { braid_length }
import ../words/asides { advice, aside, musing }
import ../words/narration { passages }
import ./prose { Prose }

pub view Grandmother() {
  <section class="grandmother">
    <Portrait/>
    <p class="speech">
      {game.prospect.map(musing) else game.hint.map(advice) else aside(game.braid)}
    </p>
    <div class="requests">
      <p class="count">
        "{game.braid.crossings.size} of {braid_length} crossings · {game.braid.twists().with_noun("twist", "twists")}"
      </p>
      <Buttons/>
    </div>
    <Announcement/>
  </section>
}

view Buttons() {
  live is_unbraided = game.braid.crossings.is_empty()

  <div class="buttons">
    if not game.braid.is_done() {
      <button class="small" on.click={game.ask_for_hint()}>
        <Icon name={icons.lightbulb}/>"Hint"
      </button>
      <button
        class="small"
        class.primary={game.reading is not none}
        on.click={game.toggle_reading()}
      >
        if game.reading is none { <Icon name={icons.book_open}/>"Read" } else { "Braid on" }
      </button>
    }
    <button class="small" disabled={@is_unbraided} on.click={game.undo()}>
      <Icon name={icons.undo_2}/>"Undo"
    </button>
    <button class="small" disabled={@is_unbraided} on.click={game.comb_out()}>
      <Icon name={icons.rotate_ccw}/>"Start over"
    </button>
    if game.braid.is_done() and game.braid.morning.next() is some(next) {
      <button class="small primary" on.click={game.go_to(next)}>"On to {next.label}"</button>
    }
  </div>
}

// Tells a screen reader what the last crossing did to both of its tales.
view Announcement() {
  <div class="sr-only" role="status">
    if game.braid.crossings.last() is some(crossing) {
      for tale in [crossing.under, crossing.over] {
        if passages(game.braid.strand(tale)).last() is some(passage) { <Prose passage={passage}/> }
      }
    }
  </div>
}
