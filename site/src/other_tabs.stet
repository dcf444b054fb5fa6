// Keeps up with the braids that other tabs save, and tells the player if one has replaced hers.
import storage
import widgets/toasts
import ./game
import ./rules/mornings { Morning }
import ./saves { News }

live watcher = storage.watch("week", on.outside_change: catch_up())

fn catch_up() {
  news = saves.read_weeks_again()
  if news.has_any { game.look_afresh() }
  tell(news)
}

// A morning may be both overtaken and refused, and is still told of just once.
pub fn tell(news: News) {
  for morning in news.overtaken { say_changed(morning) }
  if news.refused is some(morning) and not news.overtaken.has(morning) { say_changed(morning) }
}

// The player is often in that other tab, so a hidden one says this once, and leaves it showing.
action say_changed(morning: Morning) {
  skip if running for morning

  words: Text = if game.is_on_screen(morning) {
    "This braid has been changed in another tab, so here it is as it stands."
  } else {
    "Your braid for week {morning.week}’s {morning.day.label} has been changed in another tab."
  }

  toasts.show(words, duration: if Window.is_visible() { 5s } else { 0s })
  while not Window.is_visible() { await Window.wait_for(["visibilitychange"]) }
}
