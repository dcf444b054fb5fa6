import ./game
import ./views/braid_picture { BraidPicture }
import ./views/tale_card { TaleCards }

view Page() {
  <div class="page light">
    <header class="masthead"><h1>"Three Tales, " <em>"One Braid"</em></h1></header>
    <main class="kitchen">
      <div class="stool"><BraidPicture braid={game.braid}/></div>
      <div class="telling"><TaleCards/></div>
    </main>
  </div>
}
