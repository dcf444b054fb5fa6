# Reviews

## 2027-01-08, of c15f541

Two bugs were found, and both need the browser's storage to be full. Nothing was found wrong with the rules of play, the telling, the hints or the links.

### What was tried

All of it was on the built site in Chromium, against a separate model of the rules.

- All three tales of 400 finished braids, a gold one and a random one for each morning. The rows, beads, troubles, helpers, endings and the troubles given to each picture agreed with the model, apart from question 1.
- A hint at a random point of each morning, against a full search. All 200 had the right prize and thing. In the model, the hasty player's rule holds all year, and weeks 2 to 40 get harder each day for a random player.
- Clicking and tapping charms in five window sizes, from 320 pixels wide. Double clicks and taps on the calendar and the buttons, and 15 odd links.
- Two tabs, a frozen tab, Back, starting over, and storage that's full, blocked or unreadable.

No screen reader, real phone or other browser was tried.

### Bugs

To fill the storage, write other keys to the site's `localStorage` until not one more character fits. To make room, remove them.

**1. Playing Tuesday in a second tab erases Monday's braid and gold star, if they're waiting for room to be saved.**

- Input: open the page with nothing saved, and fill the storage. On week 1's Monday, carry the ladder, lighthouse, rain cloud, sheep, rain cloud, little star, honeypot, whale, honeypot, goose, honeypot, goose, rain cloud, kettle and owl. The bar shows the gold star, and the page says that it couldn't save. Make room. Leave that tab open, open a second, go to Tuesday there and carry the fiddling cat. In the first tab, go to Monday.
- Right answer: Monday has its 15 crossings and its gold star, and they're now saved. README.md says that playing one morning "never changes another's braid or prize", and that a save with no room is tried again at the next change of morning. That's what happens if Tuesday is played in the first tab.
- What it did: at Tuesday's crossing, the first tab's gold star and its warning both went, as if the save had worked. Monday has no crossings and no prize, on the page or in storage, and there's no message. The two saves were seconds apart.

**2. An unreadable week is overwritten with no copy kept, if there's no room for the copy.**

- Input: set the key `week` to `{"today":"friday","days":[["monday",{"carried":["dragon"],"best":2}],["friday",{"carried":["whale"],"best":4}]]}`. Fill the storage, open the page and carry the ladder.
- Right answer: the old text is still in the browser, under `week` or `week.unread`. README.md says that the browser "keeps the unreadable text", and that the page says so when there's no room. It's the only record of Friday's gold star.
- What it did: `week` has just the ladder, there's no `week.unread`, and the page shows no warning. Making room and crossing again doesn't bring it back. With room from the start, the copy is kept.

### For the owner to decide

1. **Should a flying visit that mends a trouble be one row too?** The ticket makes no exception for it, but the page keeps two rows, as README.md's open question says. Carry the ladder twice on week 1's Monday to see it. In good play it's the usual case: 494 of the 750 flying visits in the 200 gold braids of gold_links.txt keep two rows, and 191 of those braids have one.
2. **Should one tab disturb a friend's braid in another?** Open a friend's link and read the farmer's tale. Make a crossing or change the morning in a second tab. The friend's braid hasn't changed, but its reader jumps back to the tale that it opened on.
3. **Must a hint come within two seconds on a slow phone?** Five of the hardest took 0.5 to 0.7 seconds here. With Chromium's processor slowed four times, they took 1.9 to 2.3, and the page waits meanwhile.
4. **Should a lost crossing or braid get a message?** README.md allows both of these, and both were seen. Of two crossings made in two tabs in the same millisecond, one is lost. A saved braid that couldn't have been played, such as Monday's ladder and then goose, starts afresh. Neither is likely in ordinary play.

## 2027-01-08, of 6931e00

No new bug was found. The code hasn't changed since the review above, so its two bugs and four questions still stand, and weren't tried again.

### What was tried

All of it was on the built site in Chromium, where the review above didn't look.

- The cards and Grandmother's previews, in 482 positions from all 200 mornings. Each card's needs, things, **!** marks, coloured words and "would twist" agreed with a separate model, and so did all 4,165 previews.
- The drawings of all 82 combinations of troubles, by eye. Each shows its own troubles and one hero.
- 814 random steps by mouse and by touch, which finished 41 braids, with hints, Undo, starting over, the calendar and friends' links. After each, the saved braids and prizes agreed with the model, and the page's markup agreed with a fresh load of the same save, apart from Grandmother's speech and what's marked.
- The time of 3,126 hints early on Wednesdays, Thursdays and Fridays. The slowest took 0.15 seconds.
- Saves made by playing two older builds, 975b53a and eb9fb08, and then opened in this one. Quitting and reopening the browser. 14 damaged saves, such as one cut short, one written twice over and one with two Mondays.
- A whole game by keyboard, a held Enter, and the reader's accessibility tree. Back and Forward around a friend's link, with a hint, the calendar or **Start over** open. **Copy link** over plain HTTP, and with the clipboard refused.
- Double clicks and taps where **Undo** comes up under the pointer. Dark mode, high contrast and large type.

No screen reader, real phone or other browser was tried.

### For the owner to decide

1. **Should clicking a strand open its tale at the beginning?** In a window of 1280 by 720, open the link of the ticket's case 5, scroll to the end of the sea's tale, and click the Moon's strand. The page stays scrolled, so her tale opens at crossing 9, with its title and opening out of sight. In a phone's window, with week 1's Friday from gold_links.txt, the opening was about four screens up. Anyone who reads one tale through and then picks the next from the braid will meet this.
2. **Should Start over still act once its braid is off the screen?** Finish Monday and press **Start over**. Before answering, go to Tuesday in a second tab. The first tab now asks "Comb out this braid and start over?" over Tuesday's braid. Saying yes changes nothing in sight, and erases Monday's 15 crossings with no message. A test asks for this, and it's the braid that was first asked about, but README.md doesn't mention it.
3. **Must the page fit very large type?** With the browser's type at 24 pixels in place of 16, in a window 1280 wide, "Lighthouse" runs under the next button and loses its last letter. At 32 pixels, the bar's Friday button runs off a window 390 wide, and Thursday's does too at 320.
