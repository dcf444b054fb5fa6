import ./views/tale_card { TaleCards }

view Page() {
  <div class="page light">
    <header class="masthead"><h1>"Three Tales, " <em>"One Braid"</em></h1></header>
    <main><TaleCards/></main>
  </div>
}
