# Reviews

## 2027-01-08, of c15f541

Two bugs were found, and both need the browser's storage to be full. Nothing was found wrong with the rules of play, the telling, the hints or the links.

### What was tried

All of it was on the built site in Chromium, against a separate model of the rules.

- All three tales of 400 finished braids, a gold one and a random one for each morning. The rows, beads, troubles, helpers, endings and the troubles given to each picture agreed with the model, apart from question 1.
- A hint at a random point of each morning, against a full search. All 200 had the right prize and thing. In the model, the hasty player's rule holds all year, and weeks 2 to 40 get harder each day for a random player.
- Clicking and tapping charms in five window sizes, from 320 pixels wide. Double clicks and taps on the calendar and the buttons, and 15 odd links.
- Two tabs, a frozen tab, Back, starting over, and storage that's full, blocked or unreadable.

No screen reader, real phone or other browser was tried.

### Bugs

To fill the storage, write other keys to the site's `localStorage` until not one more character fits. To make room, remove them.

**1. Playing Tuesday in a second tab erases Monday's braid and gold star, if they're waiting for room to be saved.**

- Input: open the page with nothing saved, and fill the storage. On week 1's Monday, carry the ladder, lighthouse, rain cloud, sheep, rain cloud, little star, honeypot, whale, honeypot, goose, honeypot, goose, rain cloud, kettle and owl. The bar shows the gold star, and the page says that it couldn't save. Make room. Leave that tab open, open a second, go to Tuesday there and carry the fiddling cat. In the first tab, go to Monday.
- Right answer: Monday has its 15 crossings and its gold star, and they're now saved. README.md says that playing one morning "never changes another's braid or prize", and that a save with no room is tried again at the next change of morning. That's what happens if Tuesday is played in the first tab.
- What it did: at Tuesday's crossing, the first tab's gold star and its warning both went, as if the save had worked. Monday has no crossings and no prize, on the page or in storage, and there's no message. The two saves were seconds apart.

**2. An unreadable week is overwritten with no copy kept, if there's no room for the copy.**

- Input: set the key `week` to `{"today":"friday","days":[["monday",{"carried":["dragon"],"best":2}],["friday",{"carried":["whale"],"best":4}]]}`. Fill the storage, open the page and carry the ladder.
- Right answer: the old text is still in the browser, under `week` or `week.unread`. README.md says that the browser "keeps the unreadable text", and that the page says so when there's no room. It's the only record of Friday's gold star.
- What it did: `week` has just the ladder, there's no `week.unread`, and the page shows no warning. Making room and crossing again doesn't bring it back. With room from the start, the copy is kept.

### For the owner to decide

1. **Should a flying visit that mends a trouble be one row too?** The ticket makes no exception for it, but the page keeps two rows, as README.md's open question says. Carry the ladder twice on week 1's Monday to see it. In good play it's the usual case: 494 of the 750 flying visits in the 200 gold braids of gold_links.txt keep two rows, and 191 of those braids have one.
2. **Should one tab disturb a friend's braid in another?** Open a friend's link and read the farmer's tale. Make a crossing or change the morning in a second tab. The friend's braid hasn't changed, but its reader jumps back to the tale that it opened on.
3. **Must a hint come within two seconds on a slow phone?** Five of the hardest took 0.5 to 0.7 seconds here. With Chromium's processor slowed four times, they took 1.9 to 2.3, and the page waits meanwhile.
4. **Should a lost crossing or braid get a message?** README.md allows both of these, and both were seen. Of two crossings made in two tabs in the same millisecond, one is lost. A saved braid that couldn't have been played, such as Monday's ladder and then goose, starts afresh. Neither is likely in ordinary play.
