import widgets/dialog
import ./game
import ./views/braid_picture { BraidPicture }
import ./views/grandmother { Grandmother }
import ./views/reader { Reader }
import ./views/tale_card { TaleCards }
import ./views/week_bar { WeekBar }

view Page() {
  <div class="page light">
    <header class="masthead"><h1>"Three Tales, " <em>"One Braid"</em></h1><WeekBar/></header>
    <main class="kitchen">
      <div class="stool"><BraidPicture/></div>
      <div class="telling">
        <Grandmother/>
        if game.reading is some(tale) { <Reader tale={tale}/> } else { <TaleCards/> }
      </div>
    </main>
    <dialog.ConfirmDialog/>
  </div>
}
