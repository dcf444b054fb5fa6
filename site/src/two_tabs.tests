// Two tabs are played at random while room comes and goes, beside a plain model of README.md's
// rules for saving.
import json
import random
import test_tabs { BrowserTab, css, open_tab, wait }
import ./helpers/braids { in_play, monday, picked, replayed, well_played }
import ./helpers/playing { carry, expect_charms, go_by_bar_or_calendar, not_saved, prize_on }
import ./helpers/stored { week_key }
import ./rules/braid { Braid }
import ./rules/cast { Thing }
import ./rules/mornings { Morning }
import ./rules/week { Week, gold_star, prize_for }

with test_tabs

type Seat = first | second
type Deed = cross(u8) | undo | go_to(u8)
data Step { seat: Seat, deed: Deed, is_full: Bool }

fn random_step(edit dice: random.Rng) -> Step {
  pick = u8(dice.below(256))
  deeds: List<Deed> = [:cross(pick), :cross(pick), :undo, :go_to(pick)]
  Step { seat: Seat.all[dice.below(2)], deed: deeds[dice.below(4)], is_full: dice.below(2) == 0 }
}

data Played { carried: List<Thing>, best: Int }

data Player {
  morning: Morning = monday,
  is_morning_waiting: Bool = false,
  waiting: Map<Morning, Played> = Map(),
  is_told: Bool = false,
}

data Model { saved: Map<Morning, Played>, morning: Morning, players: [Player; 2] }

fn Model.played(self, seat: Seat, morning: Morning) -> Played {
  @players[Int(seat)].waiting.get(morning) else @saved.get(morning) else panic("all were begun")
}

fn Model.braid(self, seat: Seat) -> Braid {
  morning = @players[Int(seat)].morning
  replayed(morning, @played(seat, morning).carried)
}

fn Model.hold(edit self, seat: Seat, morning: Morning, take played: Played) {
  edit waiting = @players[Int(seat)].waiting
  if @saved.get(morning) == played {
    _ = waiting.swap_remove(morning)
  } else {
    waiting[morning] = played
  }
}

fn Model.play(edit self, seat: Seat, carried: [Thing]) {
  morning = @players[Int(seat)].morning
  prize = prize_for(replayed(morning, carried))
  @hold(seat, morning, Played { carried, best: max(prize, @played(seat, morning).best) })
}

fn Model.save(edit self, seat: Seat, is_full: Bool) {
  other = if seat == :first { Seat.second } else { Seat.first }
  here = copy @players[Int(seat)]
  if here.is_morning_waiting and (not is_full or here.morning == @morning) {
    @morning = here.morning
    @players[Int(seat)].is_morning_waiting = false
    if not @players[Int(other)].is_morning_waiting { @players[Int(other)].morning = here.morning }
  }

  if is_full { return }
  @players[Int(seat)].waiting = Map()
  for morning, played in here.waiting {
    @saved[morning] = played
    theirs = @players[Int(other)].waiting.get(morning) else continue
    @hold(other, morning, Played { ..played, best: max(played.best, theirs.best) })
    @players[Int(other)].is_told = true
  }
}

fn take_step(edit model: Model, tab: BrowserTab, step: Step) {
  braid = model.braid(step.seat)
  carried = braid.carried()
  tab.set_storage_full(step.is_full)
  match step.deed {
    :go_to(pick) => {
      morning = in_play[Int(pick) % in_play.size]
      go_by_bar_or_calendar(tab, morning)
      model.players[Int(step.seat)].morning = morning
      model.players[Int(step.seat)].is_morning_waiting = true
    }
    :cross(pick) if not braid.is_done() => {
      carry(tab, [picked(braid, pick)])
      model.play(step.seat, carried + [picked(braid, pick)])
    }
    else => {
      tab.click("Undo")
      model.play(step.seat, carried[..carried.size - 1])
    }
  }

  model.save(step.seat, step.is_full)
}

fn expect_as_modelled(model: Model, seat: Seat, tab: BrowserTab) {
  player = model.players[Int(seat)]
  expect tab.is_visible("Week {player.morning.week}")
  expect tab.attribute(player.morning.day.label, "aria-pressed") == "true"
  expect_charms(tab, model.braid(seat).carried())
  for morning in in_play.filter(other => other.week == player.morning.week) {
    best = model.played(seat, morning).best
    expect prize_on(tab, morning.day)
      == if best == gold_star {
        "a gold star"
      } else {
        best.with_noun("happy ending", "happy endings")
      }
  }

  expect tab.is_visible(not_saved) == (player.is_morning_waiting or not player.waiting.is_empty())
  expect tab.has_text(css("body"), "has been changed in another tab") == player.is_told
}

// Each braid is one crossing from the bell, so that prizes are soon won.
fn begin(tab: BrowserTab) -> Model {
  saved = Map.of(in_play, morning => {
    (morning, Played { carried: well_played(morning).carried()[..14], best: 0 })
  })

  var stored = [Week(), Week()]
  for morning, played in saved {
    braid = replayed(morning, played.carried)
    expect stored[morning.week - 1].keep(braid, Braid(morning))
    tab.store(:local, week_key(morning.week), json.encode(stored[morning.week - 1]))
  }

  tab.store(:local, "morning", json.encode(monday))
  Model { saved, morning: monday, players: [Player {}, Player {}] }
}

test "two tabs keep every braid and prize, whatever they play and whenever there's room" {
  set_time_limit(5m)
  var dice = random.new(each(0..12))
  tabs = [open_tab("/"), open_tab("/")]
  var model = begin(tabs[0])
  for _ in 0..30 {
    step = random_step(edit dice)
    take_step(edit model, tabs[Int(step.seat)], step)
    for seat in Seat.all {
      expect_as_modelled(model, seat, tabs[Int(seat)])
      model.players[Int(seat)].is_told = false
    }

    wait(6s)
  }

  // Once there's room, all that was waiting reaches the browser.
  for seat in Seat.all {
    take_step(edit model, tabs[Int(seat)], Step { seat, deed: :go_to(0), is_full: false })
  }

  tabs[0].reload()
  model.players[0].is_told = false
  for pick in 0..in_play.size {
    take_step(edit model, tabs[0], Step { seat: :first, deed: :go_to(u8(pick)), is_full: false })
    expect_as_modelled(model, :first, tabs[0])
  }
}
