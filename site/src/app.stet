import widgets/dialog
import ./game
import ./views/braid_picture { BraidPicture }
import ./views/grandmother { Grandmother }
import ./views/tale_card { TaleCards }

view Page() {
  <div class="page light">
    <header class="masthead"><h1>"Three Tales, " <em>"One Braid"</em></h1></header>
    <main class="kitchen">
      <div class="stool"><BraidPicture braid={game.braid}/></div>
      <div class="telling"><Grandmother/><TaleCards/></div>
    </main>
    <dialog.ConfirmDialog/>
  </div>
}
