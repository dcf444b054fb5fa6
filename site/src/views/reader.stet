// One strand read from end to end, as a picture book.
import browser
import icons { Icon }
import widgets/tabs
import ../art/scene { Scene }
import ../art/things { ThingIcon }
import ../game
import ../reading
import ../rules/braid { Crossing }
import ../rules/cast { Tale }
import ../rules/strand { Strand }
import ../words/narration { ending }
import ../words/rows { Row }
import ./prose { Prose }

// Reads the tale from its beginning, unless it's being read already.
pub action open_tale(tale: Tale) {
  restart if running

  is_new = reading.tale != tale
  reading.open(tale)
  await next_draw()
  if is_new and not shows_beginning() { Window.scroll_to("reader") }
}

// Reads a charm's crossing, and brings its row into the window.
pub fn open_crossing(number: Int, crossing: Crossing) {
  first = reading.open_at(number, crossing)
  Window.scroll_into_view("passage-{first}")
}

// Whether the tale's title and the first line of its opening are both in the window.
fn shows_beginning() -> Bool {
  title = document.element("#reader [aria-selected=true] b").get_bounding_client_rect()
  first_line = document.element("#passage-0 .prose span").get_client_rects()[0]
  title.top >= 0.0 and first_line.bottom <= F64(Window.size().1)
}

pub view Reader(tale: Tale) {
  <section id="reader" class="reader tale-{tale.name}" aria-label="The tales">
    <tabs.Tabs
      id="strands"
      aria-label="Strands"
      items={Tale.all}
      selected={tale}
      on.select={reading.open(value)}
    >
      view label(choice) { <StrandLabel strand={game.braid.strand(choice)}/> }
    </tabs.Tabs>
    <tabs.Panel id="strands">
      <ol key={tale} class="passages">
        for row in reading.rows key row.passage.crossing {
          <PassageRow tale={tale} row={row}/>
        }
        if game.braid.is_done() { <EndingRow strand={game.braid.strand(tale)}/> }
      </ol>
    </tabs.Panel>
  </section>
}

view StrandLabel(strand: Strand) {
  <span class="label tale-{strand.tale.name}">
    <b>{strand.tale.title}</b>
    <small>
      if not strand.is_happy() {
        "{strand.troubles.size.with_noun("trouble", "troubles")} left"
      } else {
        <Icon name={icons.heart}/>
        if game.braid.is_done() { "ends happily" } else { "all is well" }
      }
    </small>
  </span>
}

view PassageRow(tale: Tale, row: Row) {
  passage = row.passage

  <li
    id="passage-{passage.crossing}"
    class.marked={reading.bookmark == passage.crossing}
    on.pointermove={reading.mark(passage.crossing)}
  >
    <span class="bead">
      if passage.thing is some(thing) {
        <ThingIcon thing={thing}/>
        if row.left_at is some(later) {
          <small class="pair">
            <span aria-hidden="true">"{passage.crossing}, {later}"</span>
            <span class="sr-only">"Crossings {passage.crossing} and {later}"</span>
          </small>
        } else {
          <small><span class="sr-only">"Crossing "</span>"{passage.crossing}"</small>
        }
      } else {
        <Icon name={icons.book_open}/>
      }
    </span>
    <Prose passage={passage}/>
    if not passage.pictures().is_empty() {
      <div class="plates">
        for i, troubles in passage.pictures() key i { <Scene tale={tale} troubles={troubles}/> }
      </div>
    }
  </li>
}

view EndingRow(strand: Strand) {
  <li class="ending">
    <span class="bead">
      <Icon name={if strand.is_happy() { icons.heart } else { icons.bell_ring }}/>
    </span>
    <p>{ending(strand)}</p>
    if strand.is_happy() {
      <div class="plates"><Scene tale={strand.tale} troubles={[]}/></div>
    }
  </li>
}
