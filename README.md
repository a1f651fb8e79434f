# Lines Across the Courtyard

A small game about drying a whole building's laundry on three pulley lines, with one moving patch of sun and too few clothespins. Each line is a loop, so reeling in a dry shirt may carry a sheet into the shade or under a dripping towel. There are five washdays of about three minutes each, and every evening shows which baskets went home and where the socks ended up.

It's a web page of HTML and SVG, written in Stet. Stet's pages are experimental, and this one has been tried only in Chromium.

    stet run --watch    # serves the page, and prints its address
    stet test           # runs the tests
    stet prove          # proves the claims

## How to play

| To | Do this | Or press |
|-|-|-|
| Choose a line | Click it, and it turns red | ↑ ↓ |
| Hang a garment | Click it in its basket, or click its owner | W |
| Reel a line | Drag it sideways | ← → |
| Bring a garment to your window | Click it. If it's dry, it comes in too | |
| Move pins | "− Pin" and "+ Pin", for the garment at your window | A, D |
| Take a garment in, even a damp one | "Take in" | S |
| Pause, or change the pace | The pause button | P |

Sun dries four times as fast as shade. Towels, sheets and trousers drip at first, and wet what's under them. Hanging a garment uses a pin if you have one, and otherwise it's just draped. A gust has a force for each line, and while it's in sight a red tag says how many more pins a garment needs. Whatever flies takes its pins with it.

A day earns one star if half the baskets go back, two if all do, and three if none is late. The browser remembers your stars and settings, but not a day that's half played.

## The rules that it keeps

They're in site/src/rules, which has no vars or views. These are **proved**:

- **Everything on one line moves the same distance and keeps its order.** Reeling moves each garment on that line by the distance reeled, keeps any three in their order round the loop, and changes no other garment. Hanging, pinning, taking in and the passing of time never slide one along its line, and no two overlap on the rope.
- **A garment tears loose only when the wind's pull exceeds the grip of its pins,** and then it always does. Nothing that your hands do makes one fly. One that has all the pins that the forecast asks for stays on.
- **A red tag comes at least 160 ticks before a loss,** which is 16 seconds at the steady pace, if the garment hung on that line all the while and you took no pin off it. The promise stops there. Nothing keeps you from hanging a garment in a gust or unpinning one, and then it can fly on the next tick, with pins still in the bag. Mrs. Okafor's shirt does, if it's hung on the top line at 11:30 on Monday.
- **A basket is complete only when all its own garments are back and dry.** It's complete exactly when every garment of its owner's is folded, and a folded garment is always dry.
- Every pin is in the bag or on a garment, counting those that flew, and you can't use one that you haven't got.

These are **only tested**:

- where the sun, the drips and the wind are at each moment, and how fast things dry
- that a day starts with the garments that its baskets list, and that hanging and pinning do what you ask
- the stars, the hints and the saved progress
- that every day can be won with three stars, by a simulated player who makes a move every second and a half
- the controls, and the figures and drawings that the page shows

The sounds are tested to play without a fault, but nobody has listened to them. Pausing when the window loses the focus has no test.

## The code

In site/src, game.stet holds the day that's being played, picture/ draws it, cards/ has the panels beside it, and screens/ has the morning, the pause and the evening. The washdays are listed in rules/week.stet.

It uses Stet's look, icons, dialog, shortcuts, toasts and tooltips. Dragging a line is written by hand and not with extra/sortable, since it turns a loop and never reorders anything.
