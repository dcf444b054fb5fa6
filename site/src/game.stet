// The game as it stands, and all that the player can do to it.
import storage
import widgets/dialog
import widgets/toasts
import ./reading
import ./rules/braid { Braid }
import ./rules/cast { Thing }
import ./rules/mornings { Morning }
import ./rules/outlook { outlook }
import ./rules/plan { Hint, hint_for }
import ./saves
import ./sharing

// This is as long as the cards take to change places, in tale_card.css.
const crossing_time = 600ms

// This is saved apart from the weeks, so that turning to an unreadable one doesn't replace it.
live place =
  storage.slot<Morning?>("morning", none, shows_notice: false, on.outside_change: look_afresh())

live other_tabs = storage.watch("week", on.outside_change: hear_other_tabs())

live present_morning = @place.value else Morning(1, saves.year.save(1).in_tab.legacy_day)
pub live braid = sharing.friends_braid else saves.year.braid(@present_morning)
pub live is_save_unreadable = saves.year.save(@braid.morning.week).is_unreadable
pub live has_save_failed = @place.has_failed or saves.has_failed

// The thing that has the pointer or the focus.
var considered: Thing? = none

pub var hint: Hint? = none

pub live prospect = if @considered is some(thing) { outlook(@braid, thing) } else { none }

pub fn consider(thing: Thing?) { @considered = thing }

// The cards slide under the pointer, so the second half of a double click would land on something
// that nobody chose. Clicks are ignored until they've settled.
pub action cross(thing: Thing) {
  skip if running

  @considered = none
  @hint = none
  var next = copy @braid
  if not next.cross(thing) { return }
  keep(next, @braid)
  await sleep(crossing_time)
}

pub fn undo() {
  look_afresh()
  var carried = @braid.carried()
  _ = carried.pop()
  shorter = Braid.replay(@braid.morning, carried) else panic("these were all carried before")
  keep(shorter, @braid)
}

pub action comb_out() {
  skip if running

  seen = copy @braid
  if await dialog.confirm(
    "Comb out this braid and start over?",
    accept: "Comb it out",
    decline: "Keep it",
  ) {
    start_over(seen)
  }
}

fn start_over(seen: Braid) {
  // Another tab may have turned to another morning while the question was open.
  if not is_on_screen(seen.morning) {
    toasts.show("That braid is no longer here, so nothing was combed out.")
    return
  }

  look_afresh()
  keep(Braid(seen.morning), seen)
}

pub fn ask_for_hint() {
  look_afresh()
  @hint = hint_for(@braid)
}

pub fn go_to(morning: Morning) {
  // The link goes first, or the friend's tale would be left open.
  sharing.leave_link()
  look_afresh()
  @place.set(morning)
  for changed in saves.catch_up().overtaken { say_changed(changed) }
}

fn keep(next: Braid, seen: Braid) {
  sharing.leave_link()
  @place.read_again()
  if @place.has_failed { @place.set(@present_morning) }
  news = saves.keep(next, seen)
  if news.overtaken.has(seen.morning) { look_afresh() }
  for changed in news.overtaken { say_changed(changed) }
}

fn hear_other_tabs() {
  news = saves.read_again()
  if news.has_any { look_afresh() }
  for changed in news.overtaken { say_changed(changed) }
}

// The player is often in that other tab, so a hidden one says this once, and leaves it showing.
action say_changed(morning: Morning) {
  skip if running for morning

  words: Text = if is_on_screen(morning) {
    "This braid has been changed in another tab, so here it is as it stands."
  } else {
    "Your braid for week {morning.week}’s {morning.day.label} has been changed in another tab."
  }

  toasts.show(words, duration: if Window.is_visible() { 5s } else { 0s })
  while not Window.is_visible() { await Window.wait_for(["visibilitychange"]) }
}

fn is_on_screen(morning: Morning) -> Bool {
  sharing.friends_braid is none and @present_morning == morning
}

// Forgets whatever was being looked at, since it may not be in the braid that comes next. A
// friend's braid never changes, so that stays open where it is.
pub fn look_afresh() {
  cross.stop()
  @considered = none
  @hint = none
  if sharing.friends_braid is none { reading.close() }
}
