# Lines Across the Courtyard

A small game about drying a whole building's laundry on three pulley lines, with one moving patch of sun and too few clothespins. Each line is a loop, so reeling in a dry shirt may carry a sheet into the shade or under a dripping towel. There are six washdays of about three minutes each, and every evening shows which baskets went home and where the socks ended up.

It's a web page of HTML and SVG, written in Stet. Stet's pages are experimental, and this one has been tried only in Chromium.

    stet run --watch    # serves the page, and prints its address
    stet test           # runs the tests, and with --scripts the one for high contrast too
    stet prove          # proves the claims

## How to play

| To | Do this | Or press |
|-|-|-|
| Choose a line | Click it, and it turns red | ↑ ↓ |
| Hang a garment | Click it in its basket, or click its owner | W |
| Reel a line | Drag it sideways | ← → |
| Bring a garment to your window | Click it. If it's still dry when it gets there, it comes in too | |
| Move pins | "− Pin" and "+ Pin", for the garment at your window | A, D |
| Take a garment in, even a damp one | "Take in" | S |
| Carry it straight to the next line | "Move up" and "Move down", the arrows beside "Take in" | Shift+↑, Shift+↓ |
| Pause or carry on, or change the pace | The pause button | P |

The letter keys need a Latin keyboard layout. The buttons do every job without one.

A swipe that scrolls the page changes nothing in the game, wherever it starts. So a finger chooses a line only when it's lifted, or once it has set off sideways.

Sun dries four times as fast as shade, and its patch is 260 wide on the windy top line, 200 on the middle and 140 on the bottom, out of 480. Towels, sheets and trousers drip at first, and wet what's under them. Hanging a garment uses a pin if you have one, and otherwise it's just draped. A gust has a force for each line, and while it's in sight a red tag says how many more pins a garment needs. Whatever flies takes its pins with it.

A garment on a front strand has its tag and its badge at its hem. One on a back strand has them on its own cloth, between the two strands. They never lie on each other, or on anything of another line's.

A line bears a weight of 7, counting both its strands. A garment weighs more while it's wet enough to drip, on a line or in its basket, and being dripped on never makes it heavier.

| | Sock | Shirt | Dress | Trousers | Towel | Sheet |
|-|-|-|-|-|-|-|
| Dripping | | | | 3 | 4 | 5 |
| Otherwise | 1 | 2 | 2 | 2 | 2 | 3 |

- A garment that would take its line past 7 stays in its basket, and a notice says what it weighs and how much more the line can take. That comes before any want of pins, and quick clicks each count those before them.
- W, or a click on an owner, picks the first waiting garment that the red line can bear, whatever pins it needs. If the line can bear none, the first is refused.
- Each line's load is on a plaque over your window, and the line sags with it, but never so far that its laundry touches the next line's. A card gives each waiting garment's weight, and marks those that the red line can't bear, counting one that's still on its way there.
- The hint tells you to hang only if the red line can bear something that's waiting. If only another line can, it says to try another, and if none can, it goes on to the sun and the drying.
- Weight never brings a garment down, and changes neither the wind's pull nor the reeling.
- The morning's picture isn't a washday. Its lines bear the whole wash, and show no load.

"Move up" and "Move down" carry the garment that "Take in" would act on to the line just above or below, at once.

- Any reeling is finished first. If that brings the garment in dry, or a gust keeps it in its basket, nothing is carried.
- It hangs at the new line's window with the pins that it had, even if it's draped or dry. That line turns red and is reeled just enough to make room, and the old one stays where it is.
- It never takes pins from the bag. During a gust's warning it's allowed even with too few, and the garment just gets a tag.
- With nothing at hand, or no line that way, the button is disabled and the key does nothing. Neither works during a pause.
- A move is refused if it would take the new line past 7, or else if a gust is on the lines and the garment has too few pins for it there. A notice says why, the garment stays on its line, and the red line doesn't change. The morning's lines can also run out of room.

A gust is *on the lines* for as long as the forecast says "Here it comes!". During that time:

- A garment is hung with all the pins that it needs for that gust on that line. If it needs none, it's hung as at any other time.
- If the bag has too few, it stays in its basket, and a notice says how many it needs and how many are spare. A click that's refused straight away reels nothing of its own, though like any click it first finishes the reeling of the one before.
- What counts is the moment when it would go on the line, so a click just before the gust can be refused once the line has made room.
- A garment isn't carried to a line where its own pins wouldn't hold it, however many are spare. A notice says how many it needs there and how many it has.
- A pin that a garment needs can't be taken off it. "− Pin" is disabled and A does nothing, but "Take in" still works.
- The hint calls the red line too windy only if the bag has too few pins for something that's waiting and that the line can bear.

Until then, even during the warning, sharing out the pins is your job.

The wind is judged once a tick, so a quick flick of the line can carry a garment through a gust unharmed. That's a fair trick. It keeps its tag until the gust has gone, but the hint never asks you to fetch it back. A garment with no tag holds anywhere on its line, so the hint may still ask for that one when it's dry. Any reeling may carry another garment back into a gust, and the hint doesn't warn of that.

A day earns one star if half the baskets go back, two if all do, and three if none is late. The browser remembers your settings, and your stars as soon as a day is over, but not a day that's half played, and "Give up" and "Start over" drop one without asking. A dry garment that you click before sunset still counts, even if it reaches your window just after. But one that a drip wets on its way in stays out, at any time of day.

With forced colors, as in Windows' contrast themes, the Sound button is filled while the sound is on, and its speaker is crossed out while it's off.

Turning the sound off, pausing or leaving the day silences whatever is playing, and it doesn't come back.

A sideways phone, from 568 pixels wide and 320 high, shows the clock, the forecast, the whole courtyard, the buttons, your pins, the hint and the baskets together, and only the baskets scroll. Any window from 360 wide and 640 high has a courtyard at least 340 wide, with the clock, the forecast and the buttons in sight. For that, one that's under 804 wide is laid out like an upright phone, with the cards above and below.

A notice covers no line, garment or tag. On a laptop, up to three are stacked in the sky. On a phone held either way they go on the cobbles, where there's room for one, so a new notice lies on top of the last.

## The rules that it keeps

They're in site/src/rules, which has no vars or views. The page can change the laundry only through a `Day`, and each of the ways to do that has claims.

### Proved

A *tick* is one step of the clock, a tenth of a second at the steady pace. An *order* is something that you do to the laundry: a click on a garment (or W), a pull, pinning, taking in or a move. Before an order is carried out, any reeling that the last click began is finished.

The lines

- **Everything on one line moves the same distance and keeps its order.** Each garment goes just as far as its line turns, and none overlaps another on the rope. Only one that you move up or down changes lines.
- **A line turns only when you pull it, click a garment, or move one onto it.** A click on a hanging garment reels just enough to bring it to your window.
- **During a washday, no line ever carries more than 7.** Neither time, drips nor reeling adds to a load, and weight never brings a garment down.
- **A click is refused for weight just when it would overload the red line,** counting the click before it. W, or a click on an owner, never passes over a garment that the line can bear. It's refused for weight just when something is waiting and the line can bear none of it.

The wind and the pins

- **A garment tears loose only when the wind's pull exceeds the grip of its pins,** and then it always does, until the day is over. A gust blows in full from its front to its tail, on both strands, and there's no other wind. It's judged once a tick, so what's reeled right through it between two ticks escapes.
- **A red tag comes at least 160 ticks (16 seconds) before a loss,** unless you hang, move or unpin the garment in that time. It asks for the fewest pins that will hold. A garment with no tag stays on, and the forecast gives no false alarms.
- **While a gust is on the lines, a garment that you hang, move or unpin is left with the pins that it needs,** even if you clicked before the gust came. One that needs pins is hung with the fewest that hold, and an unpinning is refused only if that pin is needed.
- **Every pin is in the bag or on a garment,** counting those that flew, and you can't use one that you haven't got.

Your orders

- **No order dries, wets or loses a garment by itself.** But the wind can take one on the very next tick, if any reeling has carried it into a gust with too few pins. That includes the reeling that makes room for a hang or a move.
- **A move puts the garment at the next line's window with the pins that it had.** The bag stays as it is. That line turns red and is reeled no further than it must be, and no other line turns. Nothing is carried if there's no garment at hand, no line that way, or the garment isn't hanging once the last order is finished.
- **A move is refused just when** the new line can't bear the garment, its pins wouldn't hold there in a gust that's on the lines, or no reeling would make room.
- **An order that's refused uses no pin and loses no garment.** A move or a click that's refused straight away only finishes the order before it. An unpinning that's refused in a gust does nothing at all.
- **Apart from the reeling, hanging, pinning and taking in change only their own garment.** You can't touch one that's out of reach, or hang one without the room or the strength for it.

The hint

- **It tells you to hang only what you could keep.** The red line can then bear something that's waiting, and the bag has the pins for any one such garment in the forecast wind. If you hang it at once, it holds at your window for 40 ticks (4 seconds), while you add the rest.
- **It gives no false reason not to hang.** It calls the line too windy only if the bag has too few pins for something that the line can bear. It says that the line can bear nothing only if that's so and another line can. It goes on to the sun and the drying only if no line can, and never says that there's nothing to hang while something waits.
- **It never sends you for a tagged garment that the gust has passed,** and it's urgent just when there's one that the gust hasn't passed. But fetching that one can reel the other back into the gust, if they share a line.

The day

- **A basket is complete just when all its own garments are back and dry.** The evening counts just those baskets as returned, each at the time when its last garment was folded. Its strays are just the garments that blew away.
- **Laundry dries only on a line.** Anywhere else it stays as it is, except that what's indoors is handed over when its time comes.
- **The day ends** at sunset, or as soon as every garment is folded or lost, and the clock then stops.

These rules rest on some things that are only tested:

- **That an order gets done.** It isn't proved that a click or W does hang a garment, that a dry one comes in when it's clicked, or that "+ Pin", "− Pin" and "Take in" do their jobs. Nor is it proved that a click is refused only for weight, room or pins, or which garment W names when it's refused.
- **The page.** That covers which order each click, drag, key or button gives, all the words and figures that are shown, and starting each day from its own plan.
- **The measures.** These are what each kind weighs and when it drips, that a load counts just its own line, how hard the wind pulls and a pin grips, where there's room, how far you can reach and which garment is nearest, how little water counts as dry, and which minute counts as late.
- **The rest of the hint's choice,** including that it ever tells you to hang or to try another line.

It also isn't proved that nothing panics, as a garment's id would if it were out of range.

### Checked when a plan is made

Its types refuse an empty basket, two baskets for one neighbor, and gusts that are out of order or so close that one would hide the next one's warning. The proofs rely on that.

### Only tested

Besides what's named above:

- where the sun and the drips are at each moment, and how fast things dry
- the stars, the notices and the saved progress, including that a day's stars are saved as soon as it's over
- that every day can be won with three stars, by a simulated player who makes a move every second and a half, and that the same player misses them on Tuesday, Wednesday and Friday if kept to any one line, and on Saturday if kept to any two
- the controls, the pace, and pausing, including when the window loses the focus, which the test brings about by hiding the tab
- that scrolling changes nothing, with Chromium's imitation of a finger
- the figures and drawings that the page shows, including the red tags, the loads, the cards' weights and marks and the sag, and that the loads, the wind's labels and the strays on the wire cover no laundry
- that a tag or a badge is on its own garment and clear of the others, for every kind, place and load, and all the way round the page's lines
- the layout on upright phones from 360 pixels wide, on sideways ones from 320 high and in narrow windows, including the buttons for moving and the gaps between a card's labels, and what notices cover there and on a laptop
- that the buttons, the day's bar and the cards' marks can be seen with forced colors, in both themes. A test's tab can't turn those on, so test/high_contrast.py does, and needs Python 3 and Chromium

The sounds are tested to play without a fault, and fake speakers show when they're silenced, but nobody has listened to them.

## The code

In site/src, game.stet holds the day that's being played, picture/ draws it, cards/ has the panels beside it, and screens/ has the morning, the pause and the evening. The washdays are listed in rules/week.stet.

It uses Stet's look, icons, dialog, shortcuts, toasts and tooltips. Dragging a line is written by hand and not with extra/sortable, since it turns a loop and never reorders anything.
