# Reviews

## 2027-01-08, at 7ab9e9b

One small bug, in the layout. I found none in the rules.

### What I tried

- All six days, played on the page from morning to evening with random keys and clicks, in the simulated browser. After every few presses, the places, pins and loads that it showed matched a `Day` that got the same orders. The pins always added up, and no line passed 7.
- Moving a garment twice, with the key held, onto a line that can't bear it, just before a gust and during one.
- Double clicks, quick pauses, a drag that ends outside the picture, reduced motion, and full storage, which is reported to the player.
- In Chromium: dark mode, the help, a two-line notice, phones from 320 pixels across held either way, and an evening with all 23 of Friday's garments blown away.

I didn't try another browser or a real phone, or listen to the sounds.

### Bugs

**1. On a short sideways phone, the hint is cut off and the left column scrolls.**

- Input: start Monday in a window of 667x331, which is about what a 667x375 phone has left under its address bar. Hang the shirt.
- Right answer: the left column fits. README.md says that on a sideways phone "only the baskets scroll", and the ticket says that the new buttons must fit on a phone. It did fit before they were added, at 9c920dc.
- What it did: the hint ends 18 pixels below the window, which cuts through its last line. Scrolling to read it pushes the clock's card 18 pixels off the top. At 750x342 the hint is 7 pixels over, and at 568x320 it's 29 over and its last line is hidden. The buttons and the pins still show, and 640x360 and 667x375 are fine.

### For the owner to decide

The ticket says that moving a garment never loses one. That's proved of the move itself, but in the first two cases the wind takes a garment because of it.

1. **Should a move reel another garment back into a gust?** On Thursday at about 9:40, hang Juno's first shirt on the top line with 2 pins, and the second on the middle line with 1. At 10:50, within one tick, press ← 19 times to flick the second through the squall, click a sock, and press ↑ and Shift+↓. Making room reels that shirt 53 back into the squall, and it's lost. Without the Shift+↓ it stays on. The hint does say to leave that line alone, and the timing is tight.
2. **Should a move in the last moment of a warning be allowed?** On Thursday, hang Juno's first shirt on the calm middle line, and press Shift+↑ at 8:59. It gets a "+1" tag and no notice, and has blown away by 9:16, with 5 pins spare. A third of a second later the same move would be refused. Hanging during the warning is as risky, as you asked.
3. **Should a move in a gust take the missing pins from the bag, as hanging does?** On Tuesday at 12:16, Juno's trousers, draped on the bottom line, are refused the middle line for want of 1 pin while 9 are spare. The ticket mentions no refusals, but it does say that the bag doesn't change.
4. **Should the hint warn that saving one garment can lose another?** On Monday at 11:24, have two shirts with 1 pin each on the top line: one at 156, ahead of the gust, and one flicked behind it, at 443. The hint says "Click a garment that has a red tag, unless the wind has passed it." Clicking the nearer one reels the other back into the gust, and it's lost.

## 2027-01-08, a second look, at 76d01d2

Three small bugs, all in the page. I found none in the rules. The code is the same as in the review above, whose bug and questions are still open.

### What I tried

All of it was on the site that `stet release` makes, in Chromium, with its own mouse, key and touch events.

- Touch: scrolling the page, dragging a garment round the far pulley and out of the picture, and tapping owners, plaques and notices.
- Laundry on the back strands, and what its tags and badges cover.
- Monday in 29 window sizes from 320x454 to 3440x1300, including tablets and half a laptop's screen.
- Saved stars with two tabs open, a worse day after a better one, and storage that's blocked, which is reported to the player.
- The order of Tab, keys after the focused button is disabled, a Russian keyboard, larger text and high contrast.
- A processor six times slower, on which the clock kept time.

I didn't try another browser, a real phone or a screen reader, or listen to the sounds.

### Bugs

**1. On an upright phone, scrolling to the baskets changes the red line.**

- Input: start Wednesday on a touch screen of 375x553, which is about what a 375x667 phone has left inside its browser. The baskets are below the window. Tap "Bottom". Put a finger on the empty courtyard just under the top line, and swipe straight up to scroll. Tap Nonna Pia's first sheet.
- Right answer: the sheet hangs on the bottom line, where 1 pin holds it through the 9:30 gust. README.md says that a line is chosen by a click and reeled by a sideways drag, and this was neither.
- What it did: the page scrolled, and the top line turned red too. The sheet was hung there, got a tag, and blew away when it was left. The courtyard is most of that screen, so it's where a scroll is likely to start.

**2. A garment on a back strand puts its tag and badge on the garment above it.**

- Input: Wednesday, 8:00. On the top line hang Nonna Pia's two socks and then a sheet. Press D, then → 7 times, then ↓. Hang her other sheet, and press ← 12 times. Look at 8:45.
- Right answer: the top sheet has the 2 pins that it needs and is in the sun, so it has no tag and a sun badge. The "+1" and the drip badge are plainly the middle sheet's. README.md says that a tag tells how many more pins a garment needs, and the hint says to click the garment that has one.
- What it did: the "+1" lies on the top sheet's cloth, within a pixel of where its own would be, and the drip badge hides its sun badge. So the safe sheet looks tagged and dripped on, and the one in danger seems to have no tag. The cards and the blinking missing pin are right.

**3. In high contrast, the Sound button can't be seen while the sound is on.**

- Input: start a day with forced colors on, as Windows' contrast themes do. I used Chromium's emulation of it.
- Right answer: the button shows beside the pause button. It's the only way to turn the sound off, which is on at first.
- What it did: it's black on black in the dark theme, and white on white in the light one. The bar that shows how much of the day has gone is missing too.

### For the owner to decide

1. **Should a narrow window put the cards above and below the courtyard sooner?** At 700x730 the courtyard is 438 pixels wide, but at 701x730 it's 237, which is less than on a small phone, with empty sky and cobbles round it. At 768x730, half of a common laptop's screen, it's 304, and at 712x890 it's 248.
2. **Should the letter keys work on a keyboard that isn't Latin?** With a Russian layout the W key types "ц", and hangs nothing. The buttons still do each job.
3. **Should a garment that was dry when you clicked it always come in?** README.md says that it does. On Monday at 9:00, hang Mrs. Okafor's shirt on the middle line, and press → 4 times. At 12:10 hang the towel on the top line, and press → twice. Click the shirt a twentieth of a second after its check appears at 12:39. It's reeled through the drip, and stays out at your window until it's clicked again. It came in at the eight other moments that I tried, so this will be rare.
