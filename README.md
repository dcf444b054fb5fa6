# Three Tales, One Braid

Grandmother tells three tales while she braids your hair: a farmer's, the Moon's and a captain's. Each is held up by a trouble that needs something tall, or sweet, or loud. You have fifteen crossings to mend them all before school.

Pick something from the left or right tale. That strand crosses over the middle one and leaves the thing there, so the ladder may rescue the Moon and leave the farmer stuck in the hayloft. Click a strand of the drawn braid, or **Read**, to follow one tale alone as a picture book.

The school year has 40 weeks of five mornings, each from a gentle Monday to a hard Friday, and the calendar goes to any of them. Each happy ending wins a heart, and all three with no twists wins a gold star. Grandmother gives hints, any crossing can be undone, your braids are saved in the browser, and a finished one has a link to send to a friend.

It's written in Stet, whose pages are experimental. It has only been tried in Chromium.

    stet run --watch    # serves the page
    stet prove          # proves the claims
    stet test --scripts # runs the tests, and times the page and the hints
    stet release        # writes the site to site/dist

## Rules that the owner has settled

- **A hint is exact.** Grandmother promises the best prize that any way of finishing the braid can win, with or without twists, and says so if that's the gold star. She can't see a happy ending only when there is none. She names a thing after which that prize can still be won: one that makes no twist if she can, and of those, one that mends a trouble in the middle tale at once if she can. Any further tie goes to the first on the cards, from the left. The same morning and crossings always get the same hint, within two seconds.
- **A hint's two seconds are for an ordinary computer.** A slow phone may take longer.
- **A picture shows just the troubles that have begun and aren't mended,** which may be three at once, with the hero drawn once. On a card that means now. In the reader it means at the moment when the picture's own trouble begins, so later crossings never change it.
- **The reader tells a flying visit in one row.** That's when a thing arrives in a tale, and the next crossing that touches the tale carries it out again. Unless it mended a trouble there, one sentence takes the place of two: "The goose looked in from the farm, and went flapping on to the sea." It says "back to" if the thing returns where it came from, and is the same at the thing's home and on a second visit. Until the thing leaves, its arrival is told as any other. The cards and the news below them always tell one crossing at a time.
- **A visitor that mends a trouble keeps its two rows,** with their words and pictures, and each row marks its own charm.
- **A flying visit's row belongs to both crossings.** Its bead shows the thing once, with "1, 3", which a screen reader hears as "Crossings 1 and 3". While that tale is being read, either charm goes to the row, and both are marked whenever it is.
- **Clicking a strand that isn't being read brings its title and the first line of its opening into the window,** from the reader or from the cards. If they're there already, or that strand is being read, the page doesn't scroll. A charm goes to its row.
- **A braid reads the same** whether it was just played, reloaded or opened from a link.
- **The gold star can be won on all 200 mornings,** and playing one never changes another's braid or prize.
- **A morning never changes,** so a saved braid or a link always tells the same three tales. From Monday to Friday each tale has 4, 4, 5, 5 and 6 different troubles, and the morning has 1, 3, 3, 5 and 6 snags. No tale has the same list twice in the year, or has its first trouble mended before the first crossing. Each weekday has all six ways for the strands to lie, and Mondays use all six snags.
- **Every week starts gently.** A hasty player never twists, and carries whatever leaves the fewest troubles, or in a tie the first on the cards. She wins the gold star on every Monday and Tuesday, and on no other day.
- **The calendar locks nothing.** It shows each morning's best prize, marks the present one and those that are begun but unfinished, and counts the gold stars. Closing it leaves the game as it was. A finished Friday leads on to the next week, until the holidays.
- **Each week is one save.** So if any of it can't be read, such as an unknown thing in one morning's braid or a prize that's out of range, that whole week starts afresh, prizes and all, and no other does. The page says so on that week until one of its braids is saved.
- **An unreadable text is never replaced until its copy is kept,** under a key such as `week.unread` or `week-7.unread`. Until then the week plays on unsaved, with both messages showing, and is tried again like any other save. It holds up no other week.
- **A morning that's waiting for room keeps its braid and prize** while its tab stays open, whatever another tab saves of other mornings, and the warning stays until it's saved. If another tab saves that same morning, its braid stands, the better of the two prizes is kept, and the waiting tab says that the braid was changed in another tab.
- **The morning that you're on is saved by itself,** so a reload returns to it and all tabs show it. If that can't be read, the page opens on week 1. A save from before there were 40 weeks is week 1.
- **A link after week 1 begins with its week,** as in `?braid=7-monday-ladder-…`. Only 2 to 40, written plainly, can stand there. While a friend's braid is open, the bar shows its week with your own prizes.
- **Nothing done in another tab changes your place in a friend's braid:** which tale is open, what's marked or where the page is scrolled. The bar's prizes still keep up.
- **Start over erases only the braid that's on the screen.** If the tab is showing another morning or a friend's braid when the yes comes, nothing is erased, and the page says "That braid is no longer here, so nothing was combed out." Back and Forward close the question, as a no.
- **Two saves within milliseconds, and a saved braid that couldn't have been played, get no message.** Of two such saves of one week, one can be lost.
- **Very large browser type may clip a name or a day's button.**
- **There's no redo,** and Undo doesn't ask, even on a finished braid. The prize stays.

## Where the brief was silent

- Twelve characters and objects travel. A tale's hero and its scenery never leave it.
- Every crossing carries exactly one thing, and all fifteen are made even if the tales are mended early.
- Either outer strand may cross. The same side twice running makes a twist, which shows in the braid.
- A tale meets its troubles in order, and mends one as soon as it has something with the quality. If it has two, the later to arrive helps. Nothing is used up.
- A thing marked **!** causes a new trouble the first time that it leaves home, and that has to be mended first.
- The later mornings were picked by a one-off search, and are written out in site/src/rules/timetable.txt. In each of those weeks, someone who picks at random and never twists is less likely to win the gold star each day than the day before. No test checks that.
- In the calendar, Tab and the arrow keys move from morning to morning, and Home and End go to the first and the last. While a friend's braid is open, its morning is the one that's ringed.
- The reader's own tabs, and **Read**, change the tale without scrolling the page.
- If the browser has no room for a save, the page says so, plays on, and tries again at the next crossing, undo or change of morning.
- If a week is unreadable a second time, its older copy first moves to `week.unread-1`, or the next number that's free, so that neither text is lost.
- Opening a friend's link doesn't change your own braids or prizes.
- If another tab has changed a braid that this one still shows, a crossing, an undo or starting over is refused, and the page says so and shows the newer braid.
- A message that another tab has changed a braid names its morning, if some other braid is on the screen. In a hidden tab it stays until it's dismissed, so that it's there when you come back.

## What's proved

The proofs are about the game's rules, and hold for every braid that can be made, on any of the 200 mornings. They don't cover what the page draws or what reaches the browser's storage, and they don't rule out a crash or a hang. Those are only tested.

Each tale is kept as a list of events: a thing comes or goes, or a trouble begins, is taken up again or is mended.

- **Each of the twelve things is in exactly one tale.** A crossing moves the chosen thing from an outer tale to the middle one, moves nothing else, and swaps those two strands. It's refused only if the thing is in the middle already, or fifteen have been made. Both outer strands always have something to carry.
- **A trouble is mended only by something that's present and has the quality.** Of two such things, it's the later to arrive. A tale never stays held up while something in it could help.
- **Each strand's events make sense alone.** Its arrivals and departures account for exactly what's in it. Nothing leaves that isn't there or arrives that is, and no trouble is mended before it begins.
- A crossing adds one departure to one tale and one arrival to another, followed by whatever they lead to. What has been told keeps its order and is only added to, and the third strand stays exactly as it was.
- A tale meets its morning's troubles in order. A snag, which is the trouble that a **!** warns of, comes just the first time that its thing leaves, and goes ahead of the rest.
- A tale counts as happy just when every trouble that it set out with, or that has begun since, was mended.

**The gold star can be won on every morning.** The build plays a known braid for each under the real rules, and it's proved that no morning is missing from those that won.

**No way of finishing a braid wins more than Grandmother's hint promises, and following her hints wins just that,** with the same promise at each step. Every unfinished braid has a hint, which depends on nothing but the braid. She searches a lighter copy of the rules, which is proved to agree with the real ones.

The rules below are proved in part. A passage is all that's told of one tale at one crossing, and the cards and the reader are made from passages.

| What's proved | What's only tested |
|-|-|
| Each event is told once and in order, in the words that were written for it. So a rescue is told in the words for its real helper, and there are words for every rescue that the rules allow. Only a happy tale gets the happy ending. | That those words name the right things and places. That each passage has the right events, crossing number and thing. |
| The reader's rows are the passages in order. Two neighbours become one row just when they tell only that a thing came and that it went. That row has both passages' numbers, the thing, and the sentence for that journey. No other passage changes, so no trouble, rescue or picture is lost. | That sentence's words, including "back" and "on". That the reader shows the right tale's rows and beads, and marks the right row and charms. |
| A gold star is won by just those finished braids that have three happy endings and never take the same side twice running. Any other finished braid wins a heart for each happy ending, and an unfinished one wins nothing. | The marks and the verdict that the page shows. |
| In one tab's memory, a new braid is accepted just when it replaces the one that the player saw. It's kept whole under its own morning, with the better of its prize and the old one, and the other 199 mornings keep their braids and prizes. | That the page passes on the braid that it showed, and looks up the right old prize. That a week is written to the browser under its own key, and comes back the same. |
| Taking in one week's save, whatever is in it, changes no other week, and never loses a prize that's waiting for room. A waiting morning keeps its braid too, unless the save has a new one for it, which then stands with the better prize. The other mornings become what was read. | That the save's text is read rightly, that the page hears other tabs and tries again when it should, and both messages. Two tabs are played at random against a plain model, while room comes and goes. |
| A finished braid's link is never refused, and opens with the same week, the same morning and the same things carried in the same order. No other way of writing the week opens. Any braid, or the beginning of one, can be made again from the things that it carried, as a reload or an undo needs. | That the same three tales are then told, and the link's trip through the address bar. |
| Of the things that keep the best prize, a hint prefers one that makes no twist, and then one that mends the middle tale at once. The last tie, by the order on the cards, isn't proved. | That she judges rightly which things twist and mend, the hint's words, and how long it takes. |
| A picture's list of troubles has just those that have begun and aren't mended. A passage has one such list for each trouble that begins in it, as things stood at that moment, and no other. | That a card uses its own tale's list as it is now, that the reader draws each list, and the drawings themselves. |
| A morning counts as begun just when its braid has from 1 to 14 crossings. | All that the calendar shows, and its count of gold stars. |
| A quality is said to be wanted just when some tale is held up for want of it, and the tale that's named is one of those. | The colour that the word is given. |

Two things are proved of the page itself, by Stet's experimental model of one. **Start over** acts only after a yes. Nothing is saved except by a crossing, an undo, starting over or a change of morning. Neither says which braid is saved, or that a save succeeds.

## What's only tested

- The sentences. A listener who is given only one strand's, from random and well played games, with flying visits joined or not, can tell what's in the tale, where each thing came from and went, and that each helper was there and had the quality. An interrupted trouble is taken up again once the snag is mended. Whether the prose reads well, and whether the drawings suit it, was judged by eye.
- All that the page shows, since no claim covers a view. The same listener reads whole games from the reader and from the cards, and each drawn strand is followed from end to end.
- The owner's rules for the mornings, including the hasty player's, which are checked on all 200. A checksum holds every morning as it is. Tests of the page itself play week 1, a few later mornings and some at random.
- What a preview foresees.
- The drawings of all 82 combinations of troubles that can come up. Each has the shapes of its own troubles, none of any other's, and one hero. That a child would recognize them was judged by eye.
- That a hint comes within two seconds. test/timing.mjs times the hardest that were found, by counting the search's steps in a scratch model of all 200 mornings. That tried every position of up to four crossings, and a sample of later ones, whose searches get shorter. The worst took under a second on the machine that it was built on, and the page waits meanwhile. No phone was tried.
- That the page, the calendar and a morning each open within a second, with all 200 braids finished. The same script times them, and each took under half a second.
- That an unreadable text is still in the browser after its week has been played, with Chromium's real storage full, nearly full or free.
- Where the page scrolls when a strand is clicked, from six heights in each of five windows, and that a friend's braid holds still while another tab is played.
- That **Start over** erases only the braid on the screen. That's tried after every pair of these, while it's asking: another tab turns to one of three mornings or makes a crossing, or Back or Forward opens or leaves a friend's braid.
- The controls, including the calendar, undo, saving, the message about an unreadable save, two tabs at once and windows from 320 pixels wide or tall, and that a friend's link leaves your own braids and prizes alone.

A link or a saved braid is checked as the page runs, by braiding it again under the rules. One that couldn't have been played is ignored, and a saved one is then replaced at the next crossing. That costs only its own morning's crossings, and there's no message. A saved prize is only checked to be in range.

## The code

| In site/src | What it has |
|-|-|
| rules/ | The game and its claims, with no vars or views. Begin with story.stet, agenda.stet, strand.stet and braid.stet. The year is in mornings.stet and timetable.txt, and what's saved of it in week.stet and year.stet. Hints are in plan.stet, which searches position.stet and is cut short by shortfall.stet |
| words/ | All that Grandmother says. narration.stet makes a tale's passages, and rows.stet joins its flying visits for the reader |
| art/ | The SVG drawings, and the braid's geometry in weave.stet |
| game.stet, saves.stet, sharing.stet | The page's state |
| views/, app.stet | The markup, with each view's styles beside it |

The page uses Stet's look, icons, tabs, dialog and toasts. It leaves out these parts:

- extra/data_table, because the calendar is a fixed grid of buttons, with nothing to sort or filter, and has to stay a grid on a phone.
- widgets/list_keys, because it moves along one axis, and the calendar has two.
- storage.slot for the weeks, because a slot's key is fixed and there are 40 of them. It does keep the present morning.
- tooltips, because Grandmother herself says what a thing would do, and a tip would cover the other choices.
- extra/undo, because a braid is already the list of its crossings, and so can be undone after a reload too.
- extra/sortable, because the rules put the cards in order, and the player doesn't.
- extra/zoomable, because the whole braid fits in the window, and the reader shows each charm larger.
