# Lines Across the Courtyard

This is a small game about drying a whole building's laundry on three pulley lines, with one moving patch of sun and too few clothespins. Each line is a loop, so reeling in a dry shirt may carry a sheet into the shade or under a dripping towel. There are six washdays of about three minutes each, and every evening shows which baskets went home and where the socks ended up.

To start it, run `stet run --watch`, and open the address that it prints. It's a web page of HTML and SVG, written in Stet. Stet's pages are experimental, and this one has been tried only in Chromium.

## Your first basket

1. Click "Start Monday". It's 8:00, and Mrs. Okafor has a wet shirt and two socks for you.
2. Press W three times, to hang them on the top line.
3. Press → ten times, to reel them out into the sun.
4. Wait until each has a green check, which means that it's dry. If you finished reeling before 8:10, all three have one at 9:20.
5. Click each of them in Mrs. Okafor's card. They come in, and the card says "Returned".

## The controls

You work at one line at a time, which is drawn in red. The garment *at hand* is the one on its way to your window on that line, or else the nearest within reach.

| To | Do this | Or press |
|-|-|-|
| Choose the red line | Click it | ↑ ↓ |
| Hang a garment on it | Click the garment in its basket, or click its owner | W |
| Reel a line | Drag it sideways | ← → |
| Bring a garment to your window | Click it | |
| Unpin or pin the garment at hand | "− Pin", "+ Pin" | A, D |
| Take it in, even if it's damp | "Take in" | S |
| Move it to the next line | The arrows beside "Take in" | Shift+↑, Shift+↓ |
| Pause, carry on or change the pace | The pause button | P |

The letter keys need a Latin keyboard layout, but the buttons do every job. A swipe that scrolls the page changes nothing, so a finger chooses a line only when it's lifted or has set off sideways.

## The rules

A *tick* is one step of the clock, which is a tenth of a second at the steady pace. An *order* is a click on a garment (or W), reeling by hand, pinning, taking in or a move. The mark *(Proved)* covers its whole item.

### The lines

A line is 480 across, and your window is at 60. Its *front strand* runs out to the far pulley, and its *back strand* comes home.

- Everything on one line goes just as far as the line turns, keeps its order, and never overlaps on the rope. Only a move changes a garment's line. *(Proved)*
- A line turns only when you reel it by hand, click a garment, or move one onto it. A click on a hanging garment reels just enough to bring it to your window. *(Proved)*
- A dry garment that you click comes in too, but one that a drip wets on the way always stays out.

### Your orders

- Before an order is carried out, any reeling that the last click began is finished. *(Proved)*
- No order dries, wets or loses a garment by itself. Apart from the reeling, hanging, pinning and taking in change only their own garment. You can't touch one that's out of reach, or hang one without the room or the strength for it. *(Proved)*
- A refused order uses no pin and loses no garment. A click or a move that's refused straight away only finishes the order before it. *(Proved)*
- When a garment can't be hung or moved, a notice says why. It gives the weight and how much more the line can take, or the pins that are needed and how many there are.

### Sun and drips

- Sun dries four times as fast as shade. Its patch is 260 wide on the windy top line, 200 on the middle and 140 on the bottom.
- Towels, sheets and trousers drip at first, and wet what's under them.
- Laundry dries only on a line. Anywhere else it stays as it is, except that what's indoors is handed over when its time comes. *(Proved)*

### Weight

A garment weighs more while it's wet enough to drip, even in its basket. A line's *load* is the weight on both its strands.

| | Sock | Shirt | Dress | Trousers | Towel | Sheet |
|-|-|-|-|-|-|-|
| Dripping | | | | 3 | 4 | 5 |
| Otherwise | 1 | 2 | 2 | 2 | 2 | 3 |

- During a washday, no load ever passes 7. Neither time, drips nor reeling adds weight, and weight never brings a garment down. *(Proved)*
- A click is refused for weight just when it would overload the red line, counting the click before it. That comes before any want of pins. *(Proved)*
- W, or a click on an owner, never passes over a garment that the line can bear. It's refused for weight just when something is waiting and the line can bear none of it. *(Proved)*
- W picks the first garment that the line can bear, whatever pins it needs. If there's none, the first one waiting is refused.
- Weight changes neither the wind's pull nor the reeling.
- The first screen's lines can be played with, but that isn't a washday. They bear the whole wash, show no load, and can run out of room.

### Wind and pins

A gust has a force for each line. It's first seen in the forecast, and is *on the lines* for as long as that says "Here it comes!". Until then, sharing out the pins is your job.

- Hanging a garment uses a pin if you have one, and otherwise it's just draped. Whatever flies takes its pins with it.
- Every pin is in your bag or on a garment, counting those that flew, and you can't use one that you haven't got. *(Proved)*
- A garment tears loose only when the wind's pull exceeds the grip of its pins, and then it always does, until the day is over. A gust blows in full from its front to its tail, on both strands, and there's no other wind. *(Proved)*
- A red *tag* comes at least 160 ticks before a loss, unless you hang, move or unpin the garment in that time. It asks for the fewest extra pins that will hold. A garment with no tag stays on, and the forecast gives no false alarms. *(Proved)*
- The wind is judged once a tick, so a quick flick can carry a garment through a gust unharmed. *(Proved)*
- That's a fair trick, and the tag stays until the gust has gone. But any reeling, even to make room, can also carry a tagged garment into a gust, which can take it on the next tick.

While a gust is on the lines:

- A garment that you hang, move or unpin is left with the pins that it needs, even if you clicked before the gust came. One that needs pins is hung with the fewest that hold. An unpinning is refused only if that pin is needed, and then does nothing at all. *(Proved)*
- If the bag has too few, the garment stays in its basket. That's judged when it would go on the line, so a click just before the gust can be refused once the line has made room. One that needs no pins is hung as usual.
- "− Pin" is disabled for a pin that's needed, but "Take in" still works.

### Moving a garment

- A move puts the garment at hand at the next line's window at once, with the pins that it had, even if it's draped or dry. The bag stays as it is. That line turns red and is reeled just enough to make room, and no other line turns. *(Proved)*
- Nothing is moved if nothing is at hand, there's no line that way, or the garment isn't hanging once the last order is finished. *(Proved)*
- A move is refused just when the new line can't bear the garment, or else its own pins wouldn't hold there in a gust that's on the lines, or else no reeling would make room. *(Proved)*
- So before a gust arrives, a garment can be moved with too few pins, and just gets a tag.
- With nothing at hand or no line that way, the button is disabled. Neither it nor the key works during a pause.

### The hint

A card beside the courtyard suggests what to do next.

- It tells you to hang only if the red line can bear something that's waiting, and the bag has the pins for any one such garment in the forecast wind. If you hang it at once, it holds at your window for 40 ticks, while you add the rest. *(Proved)*
- It calls the line too windy only if the bag has too few pins for something waiting that the line can bear. It sends you to another line only if this one can bear nothing and that one can. It goes on to the sun and the drying only if no line can, and never says that there's nothing to hang while something waits. *(Proved)*
- Unless something is more pressing, it does give those hints when they apply.
- It never sends you for a tagged garment that the gust has passed, and it's urgent just when there's one that the gust hasn't passed. *(Proved)*
- It may still send you for a dry garment with no tag. It doesn't warn that fetching one garment can reel another back into a gust.

### The day and its stars

- The day ends at sunset, or as soon as every garment is folded or lost, and the clock then stops. *(Proved)*
- A basket is complete just when all its own garments are back and dry. The evening counts just those baskets as returned, each at the time when its last garment was folded, and shows as strays just the garments that blew away. *(Proved)*
- A dry garment that you click before sunset still counts if it reaches your window just after.
- A day earns one star if half the baskets go back, two if all do, and three if none is late.
- The browser remembers your settings, and your stars as soon as a day is over. It doesn't keep a half-played day, and "Give up" and "Start over" drop one without asking.

### What you see and hear

- A garment's tag, and the *badge* that shows how it's drying, are at its hem on a front strand, and on its own cloth between the strands on a back one. They never lie on each other, or on anything of another line's.
- Each line's load is on a plaque over your window. The line sags with it, but its laundry never touches the next line's.
- A basket's card gives each waiting garment's weight, and marks those that the red line can't bear, counting one that's still on its way there.
- A notice covers no line, garment or tag. On a laptop, up to three are stacked in the sky. On a phone held either way they go on the cobbles, with the newest on top.
- Any window from 360 wide and 640 high has a courtyard at least 340 wide, with the clock, the forecast and the buttons in sight. For that, one that's under 804 wide has its cards above and below, like an upright phone.
- A sideways phone, from 568 wide and 320 high, shows the whole courtyard and every card together, and only the baskets scroll.
- Turning the sound off, pausing or leaving the day silences whatever is playing, for good.
- With forced colors, as in Windows' contrast themes, the Sound button is filled while the sound is on, and its speaker is crossed out while it's off.

## What is proved, and what is only tested

`stet prove` proves the rules that are marked, for every plan of a day and any orders. The page can change the laundry only through a `Day`, and each way to do that has claims.

The proofs rely on a check that runs when a plan is made. It refuses an empty basket, two baskets for one neighbor, and gusts that are out of order or so close that one would hide the next one's warning. It isn't proved that nothing panics, as a garment's id would if it were out of range.

Take every unmarked rule as only tested, by `stet test`. So are these, and the proved rules rest on the first four:

- **That an order gets done.** It isn't proved that a click or W does hang a garment, that the pin buttons and "Take in" do their jobs, or that a click is refused only for weight, room or pins.
- **The page.** That covers which order each control gives, all the words, figures and drawings, and starting each day from its own plan. It also covers the pace, pausing, and that the loads, the wind's labels and the strays on the wire cover no laundry.
- **The measures.** These are what each kind weighs and when it drips, that a load counts just its own line, how hard the wind pulls and a pin grips, where there's room, how far you can reach and which garment is nearest, where the sun and the drips are, how fast things dry, how little water counts as dry, and which minute counts as late.
- **The rest of the hint's choice,** including that it ever tells you to hang or to try another line.
- **That every day can be won** with three stars, by a simulated player who acts every second and a half. That player misses them on Tuesday, Wednesday and Friday if kept to any one line, and on Saturday if kept to any two.
- **The layouts,** including the buttons for moving, the gaps between a card's marks, and tags and badges for every kind, place and load.
- **That the buttons, the day's bar and the cards' marks show with forced colors,** in both themes. `stet test --scripts` runs that one, which needs Python 3 and Chromium.

Some tests use stand-ins. Scrolling uses Chromium's imitation of a finger, and the pause when the window loses the focus is brought about by hiding the tab. The sounds play without a fault, and fake speakers show when they're silenced, but nobody has listened to them.

## The code

The page's frame is styled in site/style.css. The rest is in site/src, where x.tests tests x.stet and x.css styles it.

| Where | What it holds |
|-|-|
| rules/ | The rules and their claims, with no vars or views. Start at day.stet. The washdays are in week.stet. |
| game.stet | The day that's being played, and its clock |
| picture/ | The courtyard's drawings, and dragging |
| cards/ | The panels beside the courtyard |
| screens/ | The first screen, the pause and the evening |
| layouts.stet | The layouts, and the size of window at which each begins |
| notices.stet | The words of every notice |
| keys.stet, sound.stet, saved.stet | The keys, the sounds, and what the browser remembers |
| playing.tests, measuring.tests, rules/washing.tests | The helpers that the tests share |

The page uses Stet's look, icons, dialog, shortcuts, toasts and tooltips. Dragging a line is written by hand and not with extra/sortable, since it turns a loop and never reorders anything.
