// The game as it stands, and all that the player can do to it.
import widgets/dialog
import widgets/toasts
import ./other_tabs
import ./reading
import ./rules/braid { Braid }
import ./rules/cast { Thing }
import ./rules/mornings { Morning }
import ./rules/outlook { outlook }
import ./rules/plan { Hint, hint_for }
import ./saves
import ./sharing

// This is as long as the cards take to change places, in tale_card.css.
const crossing_time = 600ms

pub live braid = sharing.friends_braid else saves.year.braid(saves.present_morning)
pub live is_save_unreadable = saves.year.save(@braid.morning.week).is_unreadable

// The thing that has the pointer or the focus.
var considered: Thing? = none

pub var hint: Hint? = none

pub live prospect = if @considered is some(thing) { outlook(@braid, thing) } else { none }

pub fn consider(thing: Thing?) { @considered = thing }

// The cards slide under the pointer, so the second half of a double click would land on something
// that nobody chose. Clicks are ignored until they've settled.
pub action cross(thing: Thing) {
  skip if running

  @considered = none
  @hint = none
  var next = copy @braid
  if not next.cross(thing) { return }
  keep(next, @braid)
  await sleep(crossing_time)
}

pub fn undo() {
  look_afresh()
  var carried = @braid.carried()
  _ = carried.pop()
  shorter = Braid.replay(@braid.morning, carried) else panic("these were all carried before")
  keep(shorter, @braid)
}

pub action comb_out() {
  skip if running

  seen = copy @braid
  if await dialog.confirm(
    "Comb out this braid and start over?",
    accept: "Comb it out",
    decline: "Keep it",
  ) {
    start_over(seen)
  }
}

fn start_over(seen: Braid) {
  // Another tab may have turned to another morning while the question was open.
  if not is_on_screen(seen.morning) {
    toasts.show("That braid is no longer here, so nothing was combed out.")
    return
  }

  look_afresh()
  keep(Braid(seen.morning), seen)
}

pub fn ask_for_hint() {
  look_afresh()
  @hint = hint_for(@braid)
}

pub fn go_to(morning: Morning) {
  // The link goes first, or the friend's tale would be left open.
  sharing.leave_link()
  look_afresh()
  other_tabs.tell(saves.turn_to(morning))
}

fn keep(next: Braid, seen: Braid) {
  sharing.leave_link()
  news = saves.keep(next, seen)
  if news.refused is not none or news.overtaken.has(seen.morning) { look_afresh() }
  other_tabs.tell(news)
}

// Whether the player's own braid of that morning is the one that's showing.
pub fn is_on_screen(morning: Morning) -> Bool {
  sharing.friends_braid is none and saves.present_morning == morning
}

// Forgets whatever was being looked at, since it may not be in the braid that comes next. A
// friend's braid never changes, so that stays open where it is.
pub fn look_afresh() {
  cross.stop()
  @considered = none
  @hint = none
  if sharing.friends_braid is none { reading.close() }
}
