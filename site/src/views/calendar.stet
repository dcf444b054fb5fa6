// The whole year's mornings, on the calendar that hangs in Grandmother's kitchen.
import icons { Icon }
import widgets/dialog
import ../art/things { ThingIcon }
import ../game
import ../rules/mornings { Morning, WeekNumber, Weekday, all_mornings, all_weeks, morning_count }
import ../saves
import ./prize_marks { PrizeMarks }

const weeks_to_a_leaf = 10

pub view Calendar(on.close) {
  <dialog.Dialog class="calendar" aria-label="Calendar" on.close={on.close()}>
    <svg class="string inked" viewBox="0 0 200 34" aria-hidden="true">
      <path d="M4 34L100 6l96 28" stroke="#96623a" stroke-width="2"/>
      <circle cx="100" cy="7" r="5" fill="#d9a441"/>
    </svg>
    <div class="board">
      <header>
        <div class="title">
          <ThingIcon thing={:kettle}/>
          <hgroup>
            <h2>"The School Year"</h2>
            <p class="tally">"{saves.year.gold_stars()} of {morning_count} gold stars"</p>
          </hgroup>
          <ThingIcon thing={:honeypot}/>
        </div>
        <button class="close" on.click={on.close()}>"Close"</button>
      </header>
      <div class="leaves">
        for i, weeks in all_weeks.chunks(weeks_to_a_leaf) key i {
          <Leaf
            weeks={weeks}
            on.pick={
              game.go_to(value)
              on.close()
            }
          />
        }
      </div>
      <p class="key">
        <span><span class="ring"></span>"This morning"</span>
        <span><Icon name={icons.pencil} class="pencil"/>"Begun"</span>
      </p>
    </div>
  </dialog.Dialog>
}

view Leaf(weeks: [WeekNumber], on.pick: Morning) {
  <table>
    <thead>
      <tr>
        <th scope="col">"Week"</th>
        for day in Weekday.all { <th scope="col" abbr={day.label}>{day.label[..3]}</th> }
      </tr>
    </thead>
    <tbody>
      for week in weeks {
        <tr>
          <th scope="row">"{week}"</th>
          for day in Weekday.all {
            <td><Square morning={Morning(week, day)} on.pick={on.pick(Morning(week, day))}/></td>
          }
        </tr>
      }
    </tbody>
  </table>
}

view Square(morning: Morning, on.pick) {
  live is_present = game.braid.morning == morning
  live is_begun = saves.year.is_begun(morning)
  live number = morning.index()

  <button
    id="morning-{@number}"
    class="square"
    aria-label="Week {morning.week}, {morning.day.label}"
    aria-describedby="best-{@number} begun-{@number}"
    aria-current={if @is_present { some("true") } else { none }}
    autofocus={@is_present}
    on.click={on.pick()}
    on.keydown={
      target = morning_for(event.key, morning) else return
      event.prevent_default()
      Window.focus("morning-{target.index()}")
    }
  >
    <PrizeMarks id="best-{@number}" prize={saves.year.best(morning)}/>
    <span id="begun-{@number}">
      if @is_begun {
        <span class="begun" role="img" aria-label="begun">
          <Icon name={icons.pencil} class="pencil"/>
        </span>
      }
    </span>
  </button>
}

// The morning that a key moves the focus to, if there is one.
fn morning_for(key: Str, from: Morning) -> Morning? {
  week = Weekday.all.size
  all_mornings.get(match key {
    "ArrowLeft" => from.index() - 1
    "ArrowRight" => from.index() + 1
    "ArrowUp" => from.index() - week
    "ArrowDown" => from.index() + week
    "Home" => 0
    "End" => morning_count - 1
    else => return none
  })
}
