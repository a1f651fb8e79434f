# Reviews

## 2027-01-08, at 7ab9e9b

One small bug, in the layout. I found none in the rules.

### What I tried

- All six days, played on the page from morning to evening with random keys and clicks, in the simulated browser. After every few presses, the places, pins and loads that it showed matched a `Day` that got the same orders. The pins always added up, and no line passed 7.
- Moving a garment twice, with the key held, onto a line that can't bear it, just before a gust and during one.
- Double clicks, quick pauses, a drag that ends outside the picture, reduced motion, and full storage, which is reported to the player.
- In Chromium: dark mode, the help, a two-line notice, phones from 320 pixels across held either way, and an evening with all 23 of Friday's garments blown away.

I didn't try another browser or a real phone, or listen to the sounds.

### Bugs

**1. On a short sideways phone, the hint is cut off and the left column scrolls.**

- Input: start Monday in a window of 667x331, which is about what a 667x375 phone has left under its address bar. Hang the shirt.
- Right answer: the left column fits. README.md says that on a sideways phone "only the baskets scroll", and the ticket says that the new buttons must fit on a phone. It did fit before they were added, at 9c920dc.
- What it did: the hint ends 18 pixels below the window, which cuts through its last line. Scrolling to read it pushes the clock's card 18 pixels off the top. At 750x342 the hint is 7 pixels over, and at 568x320 it's 29 over and its last line is hidden. The buttons and the pins still show, and 640x360 and 667x375 are fine.

### For the owner to decide

The ticket says that moving a garment never loses one. That's proved of the move itself, but in the first two cases the wind takes a garment because of it.

1. **Should a move reel another garment back into a gust?** On Thursday at about 9:40, hang Juno's first shirt on the top line with 2 pins, and the second on the middle line with 1. At 10:50, within one tick, press ← 19 times to flick the second through the squall, click a sock, and press ↑ and Shift+↓. Making room reels that shirt 53 back into the squall, and it's lost. Without the Shift+↓ it stays on. The hint does say to leave that line alone, and the timing is tight.
2. **Should a move in the last moment of a warning be allowed?** On Thursday, hang Juno's first shirt on the calm middle line, and press Shift+↑ at 8:59. It gets a "+1" tag and no notice, and has blown away by 9:16, with 5 pins spare. A third of a second later the same move would be refused. Hanging during the warning is as risky, as you asked.
3. **Should a move in a gust take the missing pins from the bag, as hanging does?** On Tuesday at 12:16, Juno's trousers, draped on the bottom line, are refused the middle line for want of 1 pin while 9 are spare. The ticket mentions no refusals, but it does say that the bag doesn't change.
4. **Should the hint warn that saving one garment can lose another?** On Monday at 11:24, have two shirts with 1 pin each on the top line: one at 156, ahead of the gust, and one flicked behind it, at 443. The hint says "Click a garment that has a red tag, unless the wind has passed it." Clicking the nearer one reels the other back into the gust, and it's lost.
