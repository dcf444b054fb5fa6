# Three Tales, One Braid

Grandmother tells three tales while she braids your hair: a farmer's, the Moon's and a captain's. Each is held up by a trouble that needs something tall, or sweet, or loud. You have fifteen crossings to mend them all before school.

Pick something from the left or right tale. That strand crosses over the middle one and leaves the thing there, so the ladder may rescue the Moon and leave the farmer stuck in the hayloft. Click a strand of the drawn braid, or **Read**, to follow one tale alone as a picture book.

There are five mornings, from a gentle Monday to a hard Friday. Each happy ending wins a heart, and all three with no twists wins a gold star. Grandmother gives hints, any crossing can be undone, your braids are saved in the browser, and a finished one has a link to send to a friend.

It's written in Stet, whose pages are experimental. It has only been tried in Chromium.

    stet run --watch    # serves the page
    stet prove          # proves the claims
    stet test           # runs the tests
    stet release        # writes the site to site/dist

## Where the brief was silent

- Twelve characters and objects travel. A tale's hero and its scenery never leave it.
- Every crossing carries exactly one thing, and all fifteen are made even if the tales are mended early.
- Either outer strand may cross. The same side twice running makes a twist, which shows in the braid.
- A tale meets its troubles in order, and mends one as soon as it has something with the quality. If it has two, the later to arrive helps. Nothing is used up.
- A thing marked **!** causes a new trouble the first time that it leaves home, and that has to be mended first.
- Opening a friend's link doesn't change your own braids or prizes.

## What's proved

Grandmother's telling is kept as a list of events for each tale. These hold for every braid that can be made.

- **Each of the twelve things is in exactly one tale.** A crossing moves the chosen thing from an outer tale to the middle one, moves nothing else, and swaps those two strands. It's refused only if the thing is in the middle already, or fifteen have been made.
- **A trouble is mended only by something that's present and has the quality.** And a tale never stays held up while something in it could help.
- **Each strand's events make sense alone.** Its arrivals and departures account for exactly what's in it. Nothing leaves that isn't there or arrives that is, and no trouble is mended before it begins. Each crossing is recorded in both of its tales.
- A tale counts as happy only when every trouble that it set out with, or that has begun since, was mended.
- There are words for every rescue that the rules allow.
- Saving a braid never lowers a morning's best prize.

## What's only tested

- The words that the events turn into. A reader who is given only one strand's sentences, from random games, can tell what's in the tale. A rescue names its helper and no other thing. Whether the prose reads well was judged by eye.
- That both outer strands always have something to carry, and that each morning can win a gold star.
- Which troubles a morning has, when a **!** causes one, twists, prizes, previews and hints. Hints come from a limited search, and may miss a better ending.
- All that the page shows and does, including the drawn braid, undo, saving, two tabs at once, links and narrow windows. If two tabs save within milliseconds of each other, the later one wins.

## The code

| In site/src | What it has |
|-|-|
| rules/ | The game and its claims, with no vars or views. Begin with story.stet, strand.stet and braid.stet |
| words/ | All that Grandmother says |
| art/ | The SVG drawings, and the braid's geometry in weave.stet |
| game.stet, sharing.stet | The page's state |
| views/, app.stet | The markup, with each view's styles beside it |

The page uses Stet's look, icons, tabs, dialog and toasts. It leaves out these parts:

- tooltips, because Grandmother herself says what a thing would do, and a tip would cover the other choices.
- extra/undo, because a braid is already the list of its crossings, and so can be undone after a reload too.
- extra/sortable, because the rules put the cards in order, and the player doesn't.
- extra/zoomable, because the whole braid fits in the window, and the reader shows each charm larger.
