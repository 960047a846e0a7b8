# A Year of Honey

A puzzle in a web page. You keep bees, and have one short season to fill orders for exact amounts of clover, lime and heather honey.

Click a patch of the comb to harvest it. The bees slide the rest inward along the arrows, and fill the gaps with the calendar's next blossom. Use that to merge scattered patches until one is exactly the size of an order. Point at a patch to see first what it would leave. On a touch screen, one tap looks and a second harvests. The arrow keys and Enter work too.

There are twelve chosen seasons, a comb of the day, and wild combs in three grades. Each has an address that you can send to a friend. Hints come in steps, and a win without one earns a star. If a season ends without gold, its card can show you the answer. Your games are saved in the browser.

    stet run --watch    # serves it at http://127.0.0.1:8080
    stet test           # runs the tests, some of them in Chromium
    stet prove          # proves the claims
    stet release        # writes the site to site/dist

It's written in Stet, and needs Node 22.15 or later. Stet's pages are experimental, and this one has been tried only in Chromium.

## Settled by the owner

- A damaged diary is salvaged, and the month for gold shows at every size of screen.
- A rosette doesn't need its winning moves. Only the number of harvests is kept, and a diary that's edited by hand fools only its owner.
- A stylus is treated as a mouse, so one that can't hover harvests at its first tap.
- Start over can't be undone. The button and the R key drop a game's moves at once, and the best result stays.
- A link must keep its puzzle, which sets one limit: each date before 1970 shares its comb with the date as far after. Only a typed address reaches them.
- The refill is the month that the calendar marks "Next refill". A month allows one harvest, so that's the month in which your next one happens. The brief calls it both "next month's color" and "the current month's blossom".
- One harvest has to fill a whole order. Amounts don't add up over several, and a harvest that fits no open order only costs its month.
- The answer is one hint in a season that has had none, and adds nothing in any other. A card's "With 1 hint." is the season's count, even if the win came before it.
- Hint stays available when the browser can't save.
- The queen's cell in the center holds no honey, and patches don't join across it.

## Hints and stars

These must always hold:

- Only a win made before that season's first hint earns a star, whatever is done on the page, in any tab. An earned star is never lost or made worse.
- Every step of a hint is true, and only the third points to a patch.
- Until a hint is taken, the page never says which harvest to make, or which one lost the game.

The rest of the rules:

- Where there's still a way, each press of Hint or H shows the next of three steps: whether gold is still possible or which harvest lost it, the next order that a shortest way fills and when, and that way's first patch. Where there's none, the one step offers to go back.
- A press after the last step changes nothing, and a double click or a held key is one press. Any change to the game or the season, or a reload, takes the hint or the warning away, and the steps begin again.
- Each step that's shown is one hint. Every season, daily and wild too, has its own saved count, which nothing on the page lowers, and a winning card gives it unless it's zero. Undo, the look ahead and the status are free.
- A win while the count is zero earns a star, blue or gold as for rosettes. A season keeps its best star apart from its best rosette, and that's the star that the list and any winning card show.
- If the season has had no hint and has no gold star, a press first only warns. That isn't counted. Under a blue star, this warning and the answer's say "chance of a gold star".
- Hint does nothing in a game that's won. Quick clicks or taps that the browser counts as a double or triple click are one press.
- Hint's button is always as wide as "Back to September", so Undo and Start over never move under it. However slow a second tap or click at that spot is, it never presses either. A slow one is a press of Hint.
- In the list, a season's rosette and star stand side by side, clear of its small comb.
- A daily or wild comb's star shows only on its card, since the list has no rosette for it.

## The answer

These must always hold:

- Harvesting the outlined patches in order, from the start, gives just the combs pictured and wins a gold rosette.
- Looking at the answer never changes the game's harvests, and never earns a rosette.

The rest of the rules:

- The losing card and a blue rosette's card have "Show the answer", in daily and wild combs too. A gold rosette's card doesn't. That goes by the game on the card, and not by the season's best.
- It leads to "One way to gold", which has a small comb for each harvest of a shortest way from the season's start. Each is the comb before that harvest, with the patch outlined, and a caption such as "May: 4 lime fills an order". Only that patch's number is ringed, if it fills an order. A season always shows the same way.
- If the season has had no hint, the answer counts as its first. Unless there's a gold star already, a press first only warns, on the card. That warning and Hint's don't stand in for each other, and a double click or a held key is one press.
- Close or Escape returns to the card. Any change to the game or the season, as by Back or in another tab, takes the answer or its warning away, and so does a reload.
- On a phone the dialog may scroll down, but never sideways.

## The comb and its card

- Each path is drawn as one unbroken track, from its bee to a marked inner end, with its arrows. Once the last month is used and the bees have gone, the tracks and arrows end at the rim. The look ahead and the small combs of the list and the answer have no bees or arrows, and so no tracks.
- A season in which no patch fits an order opens with "Nothing fits yet. Harvest to merge patches."
- "See the comb" or Escape puts the ending card away. It returns after a reload, or when the game next ends, and a season that has ended shows its card when you come to it from another. An Escape that closes a dialog or a toast leaves the card alone.

## Where the brief was silent

- Filling every order earns a blue rosette, or a gold one for the fewest harvests possible. Each calendar has one month more than that.
- A mouse's double click counts as one click on the comb, and on anything that lies over it.
- Enter and Space harvest the focused cell's patch only if the look ahead is showing it. If the mouse has moved that elsewhere, the first press brings it back.
- A finger's tap harvests only the patch that the look ahead was showing as the finger came down. If the game changes before it lifts, it only looks.
- When a key press removes or disables what had the focus, or opens another season, the focus goes to the comb, or to the ending card if one is showing. That press harvests nothing, even if it's held. A mouse or a finger never sends the focus there.
- A dialog or a toast that's only closed gives the focus back to where it came from, as browsers do. It goes to the comb if there's no such place.
- At 375x667, 390x800 and 844x390, all that a season is played with shows without scrolling, and the comb is over 240 pixels wide. A short screen leaves out the season's note, and a smaller one may scroll.
- In any window at least 375 wide and 600 high, the comb is over 240 pixels wide and wider than the look ahead's, and nothing overlaps but the card on the comb. The page may scroll down there, but never sideways. From 737 to 896 pixels wide, a window that isn't upright has the comb on the left and the rest beside it.
- The diary is kept where it outlasts a crash of the browser. One from an earlier release is carried over at the first save, and the old copy isn't updated after that.

## When a save fails

These must always hold:

- While a tab has play that isn't saved, it says so. Once it stops saying so, a reload loses no rosette, star or count from any tab, unless two saved at the same instant.
- No win earns a star after a hint in that season has been saved, in whichever tab.

The rest of the rules:

- Once storage works, the tab's next harvest, undo or hint saves all of its play, and keeps what other tabs have saved.
- Where two tabs played one season, it keeps the better rosette, the better star, the higher count of hints, and the game of the tab that saves last. A tab that only took hints there has no game of its own, and follows the other's.
- The top of the page says "Your play isn’t being saved." for as long as the tab has unsaved play. That has no button, covers and moves nothing, and takes the place of a damaged diary's notice.
- The sound's switch has no notice, and nor has Undo or Start over with no harvest to take back.

## A damaged diary

This must always hold:

- A save never drops part of a damaged diary without telling the player.

The rest of the rules:

- An entry that can't be read costs only its own season's game, rosette, star and count of hints. If a season has two entries, it keeps the game and rosette of the one with the better result, the better star and the higher count.
- A name that the page doesn't know, in an entry or beside the entries, is damage too, but all the rest is kept. So is a value that the page understands but would never write, such as `null` for the moves.
- If an entry can be read but the rules refuse its moves, it costs only the game. That's found when its season is opened.
- Text that isn't JSON, or has no object of entries, is no diary at all. The page then goes back to an earlier release's diary, or else starts an empty one.
- In each case the top of the page says "Some of your saved play couldn’t be read.", until a save mends the diary. If the save that mends it is the first to meet it, or the notice of unsaved play was in the way, a toast says so until it's dismissed.
- That save first copies the damaged text to the key "a-year-of-honey.diary.unread" beside it, if there's room. Only the latest such text is kept.
- An earlier release's diary is treated the same, for as long as it's the one in use.

## Limits

Saving:

- While the browser can't save, Hint and the answer still work. That tab counts the hint and saves it when it next can. Until then other tabs don't know of it, and a reload forgets it along with all other unsaved play, so a star can be earned after it.
- Two tabs that save within a few milliseconds of each other can lose one of the saves, with its rosette, star or count.
- A count is only as safe as the diary. It's lost with an entry that can't be read, or if its name is mistyped.
- An entry for a season that doesn't exist, such as "13" or "gentel-1", isn't damage, and every save keeps it. So a rosette that's filed under a mistyped season doesn't show, and nothing is said.
- A diary that isn't JSON loses every rosette and star, even if it only lacks its last character. The page says so and keeps the text, but has no way to get it back.
- An older diary keeps its games and rosettes, with no stars and counts of zero. So its wins have no star until they're won again, and hints that were taken before there were stars don't stand in the way of one.

Playing:

- Picking the open season from the list doesn't bring back a card that was put away. A reload does.
- If Hint's warning is showing when the answer is seen, it stays until the next press or change, though there's no star left to lose.
- "Solved today. Play it again" opens the won card if that game is still saved. Start over is the way to play it again.
- The shortcuts go by the letter, so they don't work with a Russian layout, or another that has no Latin letters.
- A dialog or a toast may lie over Undo or Start over. Once it has closed, a quick second tap there is ignored, but a slow one presses the button.

## The rules that it keeps

### Proved

These hold for every comb, whenever the code gives a result. They don't say how long that takes, and what the page then draws and says is only tested.

| Playing | Where |
|-|-|
| A harvest takes the whole connected patch of one honey, and nothing else. | `Comb.is_patch`, `Game.harvest` |
| It yields exactly one measure for each cell. | `Game.harvest` |
| Along each path, the honey that's left keeps its order and its color, and closes up toward the center. Honey that's further in than the first gap doesn't move. | `Comb.is_repacked`, `inner_honey_stays` |
| Every gap is filled with that month's blossom from the calendar. | `Game.harvest` |
| A harvest is refused just when the game is over or there's no such cell, and then nothing changes. | `Game.harvest` |
| A game is won just when each order has had a harvest of exactly its honey and amount. | `Game.is_won` |
| The same moves in the same season always give the same comb, yields and open orders. | the claims on `Game`, `moves_settle_game` |
| Going back gives the game as it was, and looking ahead gives the game that the harvest would. | `Game.rewound`, `Game.after` |
| An order counts as ready just when some harvest would fill it now. The first harvest that fits an order is the one that fills it. | `Game.ready_orders`, `Game.month_filled`, `Game.fills_order` |
| The months count as too few for the orders only when the game can't be won. | `short_of_time_is_lost` |

| Solutions, hints and the answer | Where |
|-|-|
| Every season has a solution, and a win earns gold just when it can't be done in fewer harvests. | the claims on `Season`, `gold_is_fewest` |
| From any game, the search finds a shortest way to win, if there's a way at all. | `shortest_finish` |
| A hint offers to go back just when the game can't be won, and goes back no further than it must. Otherwise it follows a shortest way to win. | `hint_for`, `Season.advise` |
| That way wins gold if gold can still be won. If it can't, the hint names the harvest that lost it. | `hint_for` |
| The order and month that a hint names are the next that its way fills. | `hint_for` |
| Only a hint's third step picks a patch to outline, which is the first that its way takes. | `Hint.cell` |
| The answer has a comb and one whole patch for each harvest. Taking those patches in order from the start, by any of their cells, gives just those combs and wins gold. Each yields what the answer says, and fills an order just when it says so. | `turns_of`, `following_wins_gold` |

"A way to win" means any moves at all, played by the rules in position.stet. That short file is the one to read against the brief, with `Comb.is_patch` and `Comb.is_repacked`.

The diary is the record of your games, rosettes, stars and hints. The rules below are proved of the copy that one tab holds in memory. **It isn't proved that a change reaches the browser's storage, or is still there after a reload.** That's only tested, and has the limits above.

| The diary | Where |
|-|-|
| A game that's put in the diary comes back just as it was, and its moves are dropped only if the rules refuse them. | `reloads_as_saved`, `Diary.game` |
| Only a win sets a season's best result. Recording a game leaves every other season alone. | `Diary.record` |
| Recording a game earns a star just when it's a win and the season's count of hints is zero. Once the count is above zero, no game or hint changes the star. An unsaved star from before can still be added, as below. | the claims on `Diary`, `Diary.record` |
| A star is gold just when its win took no more harvests than a gold rosette allows. | `Diary.star` |
| Counting a hint adds one to that season's count. It changes no rosette, star or playable game. | `Diary.count_hint` |
| Recording a game or counting a hint never loses or worsens a best result or a star, and never lowers a count. | the claims on `Diary` |
| Adding a tab's unsaved play to the stored diary gives each season the better result, the better star and the higher count. The game is the tab's in the seasons that are marked as played, and any other stored game is left as it was. | `Unsaved.over` |
| A sound diary that has any entries is read as it is. From the readable entries of a damaged one, salvage keeps each season's best result, best star and highest count, and makes nothing up. | `Diary.read`, `Diary.of` |

It's also proved that the page's own code writes to storage only when it saves a game, counts a hint or switches the sound (the claim in app.stet). Asking for the answer writes only when it counts a hint (`ask` in answer.stet). What those writes contain is only tested.

### Checked

Two things rest on a check, and it's proved that the check can't be skipped:

- The twelve chosen seasons' solutions are written by hand. The build replays each, searches for a shorter one, and stops if either goes wrong.
- Whenever a comb's paths are laid out, it's checked that every cell is on one path, and that each step along a path goes to a touching cell that's no further from the center.

### Only tested

- The page gives the rules the right season and game, and files each result under the right season.
- The diary is written to the browser's storage and read back. The tests check where it's saved, and a real crash has only been tried by hand.
- A tab keeps the play that it couldn't save, says so for just that long, and reads what other tabs have saved before each save of its own. One tab and two play at random while storage fills and empties, and are compared with a plain model.
- A hint's steps come in order and each is counted as it's shown, the warning comes first and gives nothing away, and any change takes them away. So it's proved that no star follows a counted hint, and only tested that every hint is counted.
- The answer's dialog draws the right combs, outlines and captions, and only the right cards offer it. It warns and is counted in a season with no hint, and opening and closing it leaves the game and its rosette alone.
- Putting a hint into words. In seasons 1 to 3, that's compared with trying every move, in every game that still has a way.
- Saving a game or a hint changes the stored diary only by `Unsaved.over` and then `Diary.record` or `Diary.count_hint`, and the sound's switch leaves it alone. A test presses every control and shortcut, and reads the diary back after each.
- Finding damage, picking the readable entries out of it, telling the player, and keeping that text. A test cuts and mistypes a diary at every place, and whatever passes as sound has to be written back whole.
- Each of the seven shapes fills its hexagon, with one cell in each place.
- Making a wild comb comes to an end. Besides the tests' sample, one run by hand grew every comb that the page's buttons can pick, and each day's up to 2100.
- An address keeps its puzzle from one version to the next. choice.tests pins the twelve seasons and about 200 wild and daily combs, and two of those are read back from the page. A change that altered only others would get through.
- The page shows what the rules say: the comb, its numbers, the calendar, the jars, the look ahead, the rosettes, the stars, the tracks and the animation. On all seven shapes, a test moves the honey by the drawn arrows alone, and has to get the comb that the page shows next.
- The mouse, touch and keys, double clicks, held keys, the Undo button, putting the card away and two tabs at once. That includes where the focus goes, and that no key or tap harvests a patch that wasn't shown.
- The layout, in about a hundred sizes of window. On a dozen, the notice of unsaved play moves nothing, and the buttons under the comb keep their places. The three phones are tried in the twelve seasons and three other combs, in Chromium's fonts. The warning and each of a hint's steps are tried in season 12, and so is the answer.

Nothing tests what the chimes sound like, and the page hasn't been tried with a screen reader.

## The code

It's all in site/src.

| Part | Files |
|-|-|
| The rules | hex, frame, shapes, honey, comb, game, position |
| Seasons | season, solver, advice, walkthrough, almanac, wild, choice, diary |
| Lemmas | proofs/comb, proofs/game, proofs/solver, proofs/walkthrough |
| Drawing and wording | geometry, flow, words |
| The page's state | play, saves, hints, motion, sound, focus |
| Views | app, board, picture, forecast, calendar, orders, controls, ending, answer, picker, help, commands, meadow, art |

The page uses Stet's look, icons, dialogs, toasts and shortcuts. It leaves out three parts that might have fitted:

- extra/undo keeps its history in memory. Here the saved list of moves is the history, so Undo still works after a reload.
- widgets/list_keys moves along a row or a column, and the comb's keys have to move over hexagons.
- widgets/tooltips would cover the cells that you're comparing, so the look ahead has a panel of its own.

The notices of unsaved play and of a damaged diary are in the page's top bar and aren't toasts, since they stay until a save works and a toast would cover a phone's buttons. The answer's warning is on the card and isn't a `dialog.confirm`, so that it works as Hint's does, by a second press.
