# A Year of Honey

A puzzle in a web page. You keep bees, and have one short season to fill orders for exact amounts of clover, lime and heather honey.

Click a patch of the comb to harvest it. The bees slide the rest inward along the arrows, and fill the gaps with the calendar's next blossom. Use that to merge scattered patches until one is exactly the size of an order. Point at a patch to see first what it would leave. On a touch screen, one tap looks and a second harvests. The arrow keys and Enter work too.

There are twelve chosen seasons, a comb of the day, and wild combs in three grades. Each has an address that you can send to a friend. Undo and hints are free, and your games are saved in the browser.

    stet run --watch    # serves it at http://127.0.0.1:8080
    stet test           # runs the tests, some of them in Chromium
    stet prove          # proves the claims
    stet release        # writes the site to site/dist

It's written in Stet, and needs Node 22.15 or later. Stet's pages are experimental, and this one has been tried only in Chromium.

## Where the brief was silent

- A month allows one harvest. The brief calls the refill both "next month's color" and "the current month's blossom". Here they're the same thing: the month that the calendar marks "Next refill" is the one that your next harvest happens in, and its blossom fills the gaps.
- One harvest has to fill a whole order. Amounts don't add up over several, and a harvest that fits no open order only costs its month.
- The queen's cell in the center holds no honey, and patches don't join across it.
- Filling every order earns a blue rosette, or a gold one for the fewest harvests possible. Each calendar has one month more than that.

## The rules that it keeps

These are proved, for every comb and every call that returns:

| Rule | Where |
|-|-|
| A harvest takes the whole connected patch of one honey, and nothing else. | `Comb.is_patch`, `Game.harvest` |
| It yields exactly one measure for each cell. | `Game.harvest` |
| Along each path, the honey that's left keeps its order and its color, and closes up toward the center. Honey that's further in than the first gap doesn't move. | `Comb.is_repacked`, `inner_honey_stays` |
| Every gap is filled with that month's blossom from the calendar. | `Game.harvest` |
| A harvest is refused just when the game is over or there's no such cell, and then nothing changes. | `Game.harvest` |
| A game is won just when each order has had a harvest of exactly its honey and amount. | `Game.is_won` |
| Saving a game never loses or worsens a best result, and only a win sets one. | `Diary.record` |

These are checked every time, and it's proved that the check can't be skipped:

- Every season has a solution. A `Season` can only be made from moves that win when they're replayed by the rules above. The twelve chosen seasons are checked by the build, and the others as they're made.
- A hint comes from a sequence of moves that has been replayed to a win.
- Every cell is on one path, and each step along a path goes to a touching cell that's no further from the center.

These are only tested:

- The search misses nothing, so gold really is the fewest harvests, and "The orders can't all be filled from here" is true. It's compared with trying every move on small combs.
- Making a wild comb comes to an end, and gives the same comb for the same address.
- The page shows what the rules say: the comb, its arrows and numbers, the calendar, the jars, the look ahead and the animation.
- The mouse, touch and keys, Undo, saving, two tabs at once, and the layout on five sizes of screen.

Nothing tests what the chimes sound like, and the page hasn't been tried with a screen reader.

## The code

It's all in site/src.

| Part | Files |
|-|-|
| The rules | hex, frame, shapes, honey, comb, game |
| Seasons | season, solver, almanac, wild, choice, diary |
| Positions and wording | geometry, flow, words |
| The page's state | play, hints, motion, sound |
| Views | app, board, picture, forecast, calendar, orders, controls, ending, picker, help, commands, meadow, art |

The page uses Stet's look, icons, dialogs, toasts and shortcuts. It leaves out three parts that might have fitted:

- extra/undo keeps its history in memory. Here the saved list of moves is the history, so Undo still works after a reload.
- widgets/list_keys moves along a row or a column, and the comb's keys have to move over hexagons.
- widgets/tooltips would cover the cells that you're comparing, so the look ahead has a panel of its own.
