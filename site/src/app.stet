import widgets/dialog
import widgets/toasts
import ./game
import ./reading
import ./saves
import ./sharing
import ./views/braid_picture { BraidPicture }
import ./views/grandmother { Grandmother }
import ./views/reader { Reader }
import ./views/tale_card { TaleCards }
import ./views/week_bar { WeekBar }

// Nothing is saved except by a crossing, an undo, starting over or a change of morning.
claim never uses Storage.set except [game.cross, game.undo, game.start_over, game.go_to]

claim before game.start_over(_) { dialog.confirm returned true }

view Page() {
  <div class="page light">
    <header class="masthead"><h1>"Three Tales, " <em>"One Braid"</em></h1><WeekBar/></header>
    <main class="kitchen" tabindex="-1">
      <div class="stool"><BraidPicture/></div>
      <div class="telling">
        if game.is_save_unreadable {
          <p class="alert warning">
            "Your saved braids couldn’t be read, so the week starts afresh."
          </p>
        }
        if saves.has_failed {
          <p class="alert danger" role="alert">"Your changes couldn’t be saved on this device."</p>
        }
        if sharing.is_link_broken {
          <p class="alert warning">"That link’s braid has come undone, so here is your own."</p>
        }
        <Grandmother/>
        if reading.tale is some(tale) { <Reader tale={tale}/> } else { <TaleCards/> }
      </div>
    </main>
    <toasts.ToastList/>
    <dialog.ConfirmDialog/>
  </div>
}
