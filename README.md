# Three Tales, One Braid

This page is a storytelling puzzle. Grandmother tells three tales while she braids your hair: a farmer's, the Moon's and a captain's. Each is held up by a trouble that needs something tall, or sweet, or loud. Whenever one strand crosses another, it carries something from its tale into that one. You have fifteen crossings to mend all three tales before school.

## Play a morning

The page is written in Stet, whose pages are experimental. Type this in the project's folder, and open http://127.0.0.1:8080.

    stet run

A first visit opens on week 1's Monday, with a card for each tale. The middle card says "The Moon is caught in a pine tree", and that she needs something **tall**.

1. Click **Ladder**, on the left. The farmer's strand crosses into the middle, and leaves the ladder with the Moon. "Down came the Moon, bump, bump, bump, a rung at a time." But now his card says "The farmer is stuck in the hayloft."
2. Click **Lighthouse**, on the right. It's tall too, so the farmer gets down.
3. Go on with the rain cloud, sheep, rain cloud, little star, honeypot, whale, honeypot, goose, honeypot, goose, rain cloud, kettle and owl. Let the cards settle after each.

Grandmother says "There’s the bell! Three happy endings, and not a hair out of place." Monday gets a gold star, and the captain's tale opens as a picture book. Click another strand of the braid to read that tale, or **On to Tuesday** to play on. While you braid, **Hint** asks for her advice, **Undo** takes back a crossing, and **Read** shows a tale so far.

## What's proved, and what's only tested

`stet prove` proves the claims, and `stet test --scripts` runs the tests. The proofs hold for every braid that can be made, on any of the 200 mornings. They don't cover what the page draws or what reaches the browser's storage, and they don't rule out a crash or a hang.

- **Crossings.** It's proved that each thing is in exactly one tale, and that both outer strands always have something to carry. A crossing moves just the chosen thing to the middle tale, swaps those two strands, and leaves the third as it was. It's refused only if the thing is in the middle already, or fifteen have been made.
- **Troubles.** It's proved that a tale meets its troubles in order, after any snag that a thing's leaving has caused. A trouble is mended only by something that's present and has the quality, the later to arrive if there are two, and never waits while something could help. A tale is happy just when all its troubles were mended.
- **The telling.** It's proved that a tale's arrivals and departures account for exactly what's in it, that no trouble is mended before it begins, and that its events are only ever added to. Each event is told once, in order and in the words written for it, every possible rescue has words, and only a happy tale gets the happy ending. It's only tested that those words name the right things and places, and stand under the right crossing. For that, a listener is given one strand's sentences, and has to tell who came, went and helped.
- **The reader and the pictures.** It's proved that the reader's rows join just the flying visits, where a thing comes and goes with nothing else to tell, and change nothing else. It's also proved that each picture's list of troubles has just those that had begun and weren't mended. The joined sentence's words are only tested. So are the drawings, in all 82 combinations of troubles that can come up.
- **Prizes.** It's proved that a braid wins just the prize that the rules below give it. The gold star can be won on every morning, as the build plays a winning braid for each, and it's proved that none is missing.
- **Hints.** It's proved that every unfinished braid has a hint, that no way of finishing wins more than it promises, and that following the hints wins just that. It's proved that Grandmother prefers no twist, and then a rescue at once. Her judgment of which things twist and mend, the last tie and her words are only tested.
- **Saves.** It's proved, of one tab's memory, that a new braid is accepted just when it replaces the one that the player saw, that it's kept whole with the better prize, and that no other morning changes. Taking in a week's save changes no other week and never loses a waiting prize, and a waiting braid gives way only to a new save of its own morning. It's only tested that the page passes on the braid that it showed, reads and writes the browser's storage, hears other tabs, tries again and gives its messages. That includes two tabs played at random against a plain model, and unreadable weeks with Chromium's real storage full.
- **Links.** It's proved that a finished braid's link opens with the same morning and the same things carried, and that no other way of writing its week opens. Any braid can be made again from what it carried, as a reload or an undo needs. It's only tested that the same tales are then told, and that the link survives the address bar.
- **The page.** It's proved, by Stet's experimental model of a page, that **Start over** acts only after a yes, and that nothing is saved except by a crossing, an undo, starting over or a change of morning. It's also proved which mornings count as begun, and which tale is said to be waiting for a quality. All that the page shows and its controls are only tested, on week 1, a few later mornings and some at random. That includes the previews, the calendar, the scrolling, which braid **Start over** erases, and windows from 320 pixels wide or tall.
- **The mornings.** Their rules, including the hasty player's, are only tested, on all 200. A checksum holds every morning as it is.
- **Speed.** It's only tested that a hint comes within two seconds, and that the page, the calendar and a morning each open within one, with all 200 braids finished. test/timing.mjs times the hardest hints that were found, in a scratch model that tried every position of up to four crossings and a sample of later ones.

Whether the prose reads well, and whether a child would recognize the drawings, was judged by eye.

## The rules

### Crossings and troubles

- Twelve characters and objects travel, and each is in exactly one tale. A tale's hero and its scenery never leave it.
- Either outer strand may cross over the middle one, and it leaves exactly one thing there. The same side twice running makes a twist, which shows in the braid. All fifteen crossings are made, even if the tales are mended early.
- A tale meets its troubles in order, and mends one as soon as it has something with the quality. If it has two, the later to arrive helps. Nothing is used up.
- A thing marked **!** causes a snag the first time that it leaves home. That's a new trouble, which has to be mended first. The trouble that it interrupted is then taken up again.

### Prizes, Undo and Start over

- A finished braid wins a heart for each happy ending, or a gold star for all three with no twists. An unfinished one wins nothing. Each morning keeps its best prize, and playing one never changes another's braid or prize.
- Any crossing can be undone. There's no redo, and **Undo** doesn't ask, even on a finished braid. The prize stays.
- **Start over** asks first, and erases only the braid that's on the screen. If the tab is showing another morning or a friend's braid when the yes comes, nothing is erased, and the page says "That braid is no longer here, so nothing was combed out." Back and Forward close the question, as a no.

### Hints

- A hint is exact. Grandmother promises the best prize that any way of finishing the braid can win, with or without twists, and says so if that's the gold star. She can't see a happy ending only when there is none.
- She names a thing after which that prize can still be won. It's one that makes no twist if she can, and of those, one that mends a trouble in the middle tale at once if she can. Any further tie goes to the first on the cards, from the left.
- The same morning and crossings always get the same hint, within two seconds on an ordinary computer.

### The school year

- The year has 40 weeks of five mornings, and the gold star can be won on all 200. A finished Friday leads on to the next week, until the holidays.
- A morning never changes, so a braid tells the same three tales and reads the same whether it was just played, reloaded or opened from a link.
- From Monday to Friday each tale has 4, 4, 5, 5 and 6 different troubles, and the morning has 1, 3, 3, 5 and 6 snags. No tale has the same list twice in the year, or has its first trouble mended before the first crossing. Each weekday has all six ways for the strands to lie, and Mondays use all six snags.
- Every week starts gently. A hasty player never twists, and carries whatever leaves the fewest troubles, or in a tie the first on the cards. She wins the gold star on every Monday and Tuesday, and on no other day.
- The later weeks were picked by a one-off search. In each of them, someone who picks at random and never twists is less likely to win the gold star each day than the day before. No test checks that.
- The calendar locks nothing. It shows each morning's best prize, rings the present one, marks those that are begun but unfinished, and counts the gold stars. Tab and the arrow keys move from morning to morning, and Home and End go to the first and the last. Closing it leaves the game as it was.

### Reading a tale

- A picture shows just the troubles that have begun and aren't mended, which may be three at once, with the hero drawn once. On a card that means now. In the reader it means at the moment when the picture's own trouble begins, so later crossings never change it.
- Clicking a strand that isn't being read brings its title and the first line of its opening into the window, from the reader or from the cards. If they're there already, or that strand is being read, the page doesn't scroll. Nor does it for **Read**, or for the reader's own tabs. Clicking a crossing's charm goes to its row.
- A flying visit is when a thing arrives in a tale, and the next crossing that touches the tale carries it out again. The reader tells it in one row: "The goose looked in from the farm, and went flapping on to the sea." That says "back to" if the thing returns where it came from, and is the same at the thing's home and on a second visit. Until the thing leaves, its arrival is told as any other. The cards and the news below them always tell one crossing at a time.
- That row belongs to both crossings. Its bead shows the thing once, with "1, 3", which a screen reader hears as "Crossings 1 and 3". While that tale is being read, either charm goes to the row, and both are marked whenever it is. But a visitor that mends a trouble keeps its two rows, with their words and pictures, and each marks its own charm.

### Links to friends

- A finished braid has a link to send to a friend. After week 1 it begins with its week, as in `?braid=7-monday-ladder-…`, and only 2 to 40, written plainly, can stand there. If the browser won't copy the link, the page shows it.
- A link is checked by braiding it again under the rules. If it couldn't have been played, the page says so and shows your own braid.
- Opening a friend's link doesn't change your own braids or prizes. The bar shows its week with your own prizes, and the calendar rings its morning.
- Nothing done in another tab changes your place in a friend's braid: which tale is open, what's marked or where the page is scrolled. The bar's prizes still keep up.

### Saves and other tabs

- Braids and prizes are saved in the browser, and each week is one save. A save from before there were 40 weeks is week 1.
- The morning that you're on is saved by itself, so a reload returns to it and all tabs show it. If that can't be read, the page opens on week 1.
- If the browser has no room for a save, the page says so until it's saved, plays on, and tries again at the next crossing, undo or change of morning. A morning that's waiting keeps its braid and prize while its tab stays open, whatever another tab saves of other mornings.
- Another tab's braid stands. If it has changed a braid that this tab still shows, a crossing, an undo or starting over is refused, and the newer braid is shown. If it saves a morning that's waiting here, the better of the two prizes is kept. Either way the page says that the braid was changed in another tab, and names the morning if some other braid is on the screen. In a hidden tab that message stays until it's dismissed.
- If any of a week's save can't be read, such as an unknown thing or a prize that's out of range, that whole week starts afresh, prizes and all, and no other does. The page says so on that week until one of its braids is saved.
- An unreadable text is never replaced until its copy is kept, under a key such as `week.unread` or `week-7.unread`. An older copy first moves to `week.unread-1`, or the next number that's free. While there's no room for that, the week plays on unsaved, with both messages showing, and is tried again like any other save. It holds up no other week.

### Known limits

- The page has only been tried in Chromium, and on no real phone.
- The page waits while Grandmother works out a hint. The hardest took under a second on the machine that it was built on, but a slow phone may take over two.
- If two tabs save one week within milliseconds, one save can be lost, with no message.
- A saved braid is checked by braiding it again. One that couldn't have been played is ignored with no message, and is replaced at the next crossing. That costs only its own morning's crossings. A saved prize is only checked to be in range.
- Very large browser type may clip a name or a day's button.

## The code

`stet run --watch` serves the page as you edit it, and `stet release` writes the site to site/dist.

| In site/src | What it has |
|-|-|
| rules/ | The game and its claims, with no vars or views. Begin with story.stet, agenda.stet, strand.stet and braid.stet. The year is in mornings.stet and timetable.txt, and what's saved of it in week.stet and year.stet. Hints are in plan.stet, which searches position.stet, a lighter copy of the rules that's proved to agree with them, and is cut short by shortfall.stet |
| words/ | All that Grandmother says. narration.stet makes a tale's passages, one for each crossing that touches it, and rows.stet joins its flying visits for the reader |
| art/ | The SVG drawings, and the braid's geometry in weave.stet |
| game.stet | The braid on the screen, and all that the player can do to it |
| reading.stet | Which tale is open, and which row is marked |
| saves.stet | All that's kept in the browser, which is the weeks and the present morning |
| other_tabs.stet | Hearing what other tabs save, and telling the player |
| sharing.stet | Links, and the friend's braid that one opens |
| views/, app.stet | The markup, with each view's styles beside it. views/reader.stet does the scrolling |
| helpers/ | What the tests share: braids.tests has mornings and braids, playing.tests works the page, and stored.tests sets up its storage |

Tests are beside the code that they check. Undo, Start over, the model of two tabs, scrolling and flying visits each have a file of their own. The scripts in test/ open the built site in Chromium, to time it and to refuse it the clipboard.

The page uses Stet's look, icons, tabs, dialog and toasts. It leaves out these parts:

- extra/data_table, because the calendar is a fixed grid of buttons, with nothing to sort or filter, and has to stay a grid on a phone.
- widgets/list_keys, because it moves along one axis, and the calendar has two.
- storage.slot for the weeks, because a slot's key is fixed and there are 40 of them. It does keep the present morning.
- tooltips, because Grandmother herself says what a thing would do, and a tip would cover the other choices.
- extra/undo, because a braid is already the list of its crossings, and so can be undone after a reload too.
- extra/sortable, because the rules put the cards in order, and the player doesn't.
- extra/zoomable, because the whole braid fits in the window, and the reader shows each charm larger.
