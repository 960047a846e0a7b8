# A Year of Honey

This is a puzzle in a web page. You keep bees, and have one short season to fill orders for exact amounts of clover, lime and heather honey.

Each month you harvest one patch of the comb. The bees slide the rest inward along the arrows, and fill the gaps with the calendar's blossom. You use that to merge scattered patches until one is exactly the size of an order. There are twelve chosen seasons, a comb of the day, and wild combs in three grades. Each has an address that you can send to a friend, and your games are saved in the browser.

## Running it

It's written in Stet, and needs Node 22.15 or later. Stet's pages are experimental, and this one has been tried only in Chromium.

    stet run --watch    # serves it at http://127.0.0.1:8080
    stet test           # runs the tests, many of them in Chromium
    stet prove          # proves the claims
    stet release        # writes the site to site/dist

## Winning season 1

A first visit opens "The Back Garden", whose jars ask for 5 clover and 4 lime. Clover is yellow, lime is green and heather is purple. Point at any patch, and "Look ahead" shows what harvesting it would leave.

1. In May, click the green patch whose 4 has a ring round it. That fills the jar of lime.
2. In June, click the lone green cell at the right end of the second row. It fills no order, but the bees refill it with June's clover, which joins the four yellow cells below it.
3. In July, click that yellow patch, which now has a ringed 5. The card says "Gold rosette!", and has a gold star too if you've taken no hint.

On a touch screen, one tap looks and a second harvests. The arrow keys and Enter work too, and "How to play" lists the other keys.

## What's proved and what's only tested

### Proved

These hold for every comb, whenever the code gives a result. They don't say how long that takes, and what the page then draws and says is only tested.

| Playing | Where |
|-|-|
| A harvest takes the whole connected patch of one honey and nothing else, and yields one measure for each cell. | `Comb.is_patch`, `Game.harvest` |
| Along each path, the honey that's left keeps its order and its color, and closes up toward the center. Honey that's further in than the first gap doesn't move. | `Comb.is_repacked`, `inner_honey_stays` |
| Every gap is filled with that month's blossom from the calendar. | `Game.harvest` |
| A harvest is refused just when the game is over or there's no such cell, and then nothing changes. | `Game.harvest` |
| A game is won just when each order has had a harvest of exactly its honey and amount. | `Game.is_won` |
| The same moves in the same season always give the same comb, yields and open orders. | the claims on `Game`, `moves_settle_game` |
| Going back gives the game as it was, and looking ahead gives the game that the harvest would. | `Game.rewound`, `Game.after` |
| An order counts as ready just when some harvest would fill it now. The first harvest that fits an order is the one that fills it. | `Game.ready_orders`, `Game.month_filled`, `Game.fills_order` |
| The months count as too few for the orders only when the game can't be won. | `short_of_time_is_lost` |

| Solutions, hints and the answer | Where |
|-|-|
| Every season has a solution, and a win earns gold just when it can't be done in fewer harvests. | the claims on `Season`, `gold_is_fewest` |
| From any game, the search finds a shortest way to win, if there's a way at all. | `shortest_finish` |
| A hint offers to go back just when the game can't be won, and goes back no further than it must. Otherwise it follows a shortest way to win. | `hint_for`, `Season.advise` |
| That way wins gold if gold can still be won. If it can't, the hint names the harvest that lost it. The order and month that it names are the next that its way fills. | `hint_for` |
| Only a hint's third step picks a patch to outline, which is the first that its way takes. | `Hint.cell` |
| The answer has a comb and one whole patch for each harvest. Taking those patches in order from the start, by any of their cells, gives just those combs and wins gold. Each yields what the answer says, and fills an order just when it says so. | `turns_of`, `following_wins_gold` |

"A way to win" means any moves at all, played by the rules in position.stet. That short file is the one to read against SPEC.md, with `Comb.is_patch` and `Comb.is_repacked`.

The diary is the record of your games, rosettes, stars and hints. The rules below are proved of the copy that one tab holds in memory. **It isn't proved that a change reaches the browser's storage, or is still there after a reload.**

| The diary | Where |
|-|-|
| A game that's put in the diary comes back just as it was, and its moves are dropped only if the rules refuse them. | `reloads_as_saved`, `Diary.game` |
| Only a win sets a season's best result, and it earns a star just when the season's count of hints is zero. Recording a game leaves every other season alone. | `Diary.record` |
| A star is gold just when its win took no more harvests than a gold rosette allows. | `Diary.star` |
| Counting a hint adds one to that season's count. It changes no rosette, star or playable game. | `Diary.count_hint` |
| Recording a game or counting a hint never loses or worsens a best result or a star, and never lowers a count. Once the count is above zero, neither changes the star. | the claims on `Diary` |
| Adding a tab's unsaved play to the stored diary gives each season the better result, the better star and the higher count. The game is the tab's in the seasons that are marked as played, and any other stored game is left as it was. | `Unsaved.over` |
| A sound diary that has any entries is read as it is. From the readable entries of a damaged one, salvage keeps each season's best result, best star and highest count, and makes nothing up. | `Diary.read`, `Diary.of` |
| The page's own code writes to storage only when it saves a game, counts a hint or switches the sound. Asking for the answer writes only when it counts a hint. | the claims in app.stet and answer.stet |

Two more things rest on a check, and it's proved that the check can't be skipped. The build replays each of the twelve seasons' handwritten solutions, and stops if one fails or there's a shorter. Whenever a comb's paths are laid out, it's checked that every cell is on one path, and that each step goes to a touching cell that's no further from the center.

### Only tested

- The page gives the rules the right season and game, files each result under the right season, and draws what the rules say. On all seven shapes, a test moves the honey by the drawn arrows alone, and has to get the comb that the page shows next.
- A hint's warning and steps come in order, each step is counted, and any change takes them away. So it's proved that no star follows a counted hint, and only tested that every hint is counted. In seasons 1 to 3, a hint's words are compared with trying every move.
- The right cards offer the answer, and its dialog has the right combs, outlines and captions. It warns and is counted when it should be, and leaves the game and its rosette alone.
- A save writes what the proved functions give, and no other control touches the diary. A test presses every control and shortcut, and reads the diary back after each. A real crash has only been tried by hand.
- A tab keeps the play that it couldn't save, says so, and reads other tabs' saves before its own. One tab and two play at random while storage fills and empties, and are compared with a plain model.
- The page finds damage, picks out the readable entries, tells the player and keeps the text. A test cuts and mistypes a diary at every place, and whatever passes as sound has to be written back whole.
- Each of the seven shapes fills its hexagon, and making a wild comb comes to an end. Besides the tests' sample, one run by hand grew every comb that the page's buttons can pick, and each day's up to 2100.
- An address keeps its puzzle. choice.tests pins the twelve seasons and about 200 wild and daily combs, so a change that altered only others would get through.
- The mouse, touch, keys and focus follow the rules below, and no key or tap harvests a patch that wasn't shown.
- The layout is tried in about a hundred sizes of window, in Chromium's fonts, and the three phones are tried in fifteen seasons.

Nothing tests what the chimes sound like, and the page hasn't been tried with a screen reader.

## Rules that must always hold

1. Only a win made before that season's first hint earns a star, whatever is done on the page, in any tab. The one limit is a hint that was never saved, as under "Saving". An earned star is never lost or made worse.
2. Until a hint is taken, the page never says which harvest to make, or which one lost the game.
3. Every step of a hint is true, and only the third points to a patch.
4. Harvesting the answer's outlined patches in order, from the start, gives just the combs pictured and wins a gold rosette.
5. Looking at the answer never changes the game's harvests, and never earns a rosette.
6. While a tab has play that isn't saved, it says so. Once it stops saying so, a reload loses no rosette, star or count from any tab, unless two saved at the same instant.
7. A save never drops part of a damaged diary without telling the player.

## Other rules, and limits

### The comb

- A month allows one harvest, and its refill is the blossom that the calendar marks "Next refill". SPEC.md calls that both "next month's color" and "the current month's blossom".
- One harvest has to fill a whole order. Amounts don't add up over several, and a harvest that fits no open order only costs its month.
- The queen's cell in the center holds no honey, and patches don't join across it.
- Each path is drawn as one unbroken track with arrows, from its bee to a marked inner end. Once the last month is used and the bees have gone, the tracks and arrows end at the rim. The look ahead and the small combs of the list and the answer have no bees, arrows or tracks.
- A season in which no patch fits an order opens with "Nothing fits yet. Harvest to merge patches."
- Start over, or the R key, drops a game's moves at once and can't be undone. The best result stays.
- A link must keep its puzzle from one release to the next.

Limit: each date before 1970 shares its comb with the date as far after. Only a typed address reaches them.

### Rosettes, stars and the card

- Filling every order earns a blue rosette, or a gold one for the fewest harvests possible. Each calendar has one month more than that.
- A win while the season's count of hints is zero also earns a star, blue or gold in the same way. A season keeps its best star apart from its best rosette, and that's the star that the list and any winning card show.
- In the list, a season's rosette and star stand side by side, clear of its small comb. A daily or wild comb's star shows only on its card.
- "See the comb" or Escape puts the ending card away, unless that Escape closes a dialog or a toast. The card returns after a reload, when the game next ends, or when you come to its season from another.

Limits:

- Picking the open season from the list doesn't bring back a card that was put away.
- "Solved today. Play it again" opens the won card if that game is still saved. Start over is the way to play it again.

### Hints and the answer

- Where there's still a way to win, each press of Hint or H shows the next of three steps: whether gold is still possible or which harvest lost it, the next order that a shortest way fills and when, and that way's first patch. Where there's none, the one step offers to go back. A press after the last step, or in a game that's won, does nothing.
- In any season, the losing card and a blue rosette's card have "Show the answer", and a gold rosette's card doesn't. That goes by the game on the card, and not by the season's best.
- The answer is "One way to gold", which is always the same shortest way from the season's start. It shows the comb before each harvest, with the patch outlined and a caption such as "May: 4 lime fills an order". Only that patch's number is ringed, if it fills an order. Close or Escape returns to the card.
- Each step that's shown is one hint. The answer is one hint in a season that has had none, and adds nothing in any other. Warnings, Undo, the look ahead and the status are free.
- Every season, daily and wild too, has its own saved count, which nothing on the page lowers. A winning card gives it unless it's zero, even if the win came before the hints.
- If the season has had no hint and has no gold star, a press of either button first only warns, Hint's in the status and the answer's on the card. Under a blue star, both say "chance of a gold star". The two warnings don't stand in for each other.
- A reload, or any change to the game or the season, as by Back or in another tab, takes away a warning, a hint or the answer. The steps then begin again.

Limit: if Hint's warning is showing when the answer is seen, it stays until the next press or change, though there's no star left to lose.

### The mouse, touch and keys

- On Hint and "Show the answer", a held key is one press, and so is whatever the browser counts as a double or triple click or tap. A mouse's double click is also one click on the comb, and on anything that lies over it.
- Hint's button is always as wide as "Back to September", so Undo and Start over never move under it, and a second tap or click at that spot never presses either. A slow one is a press of Hint.
- Enter and Space harvest the focused cell's patch only if the look ahead is showing it. If the mouse has moved that elsewhere, the first press brings it back.
- A finger's tap harvests only the patch that the look ahead was showing as the finger came down. If the game changes before it lifts, it only looks.
- When a key press removes or disables what had the focus, or opens another season, the focus goes to the comb, or to the ending card if one is showing. That press harvests nothing, even if it's held. A mouse or a finger never sends the focus there.
- A dialog or a toast that's only closed gives the focus back to where it came from, or to the comb if there's no such place.

Limits:

- A stylus is treated as a mouse, so one that can't hover harvests at its first tap.
- The shortcuts go by the letter, so they don't work with a keyboard layout that has no Latin letters, such as Russian.
- A dialog or a toast may lie over Undo or Start over. Once it has closed, a quick second tap there is ignored, but a slow one presses the button.

### Sizes of screen

- At 375x667, 390x800 and 844x390, all that a season is played with shows without scrolling, and the comb is over 240 pixels wide. A short screen leaves out the season's note, and a smaller one may scroll. The month for gold shows at every size.
- In any window at least 375 wide and 600 high, the comb is over 240 pixels wide and wider than the look ahead's, and nothing overlaps but the card on the comb. The page there, and the answer on a phone, may scroll down but never sideways.
- From 737 to 896 pixels wide, a window that isn't upright has the comb on the left and the rest beside it.

### Saving

- The diary is kept where it outlasts a crash of the browser. One from an earlier release is carried over at the first save, and the old copy isn't updated after that.
- If a save fails, play goes on, with Hint and the answer too, and the top of the page says "Your play isn’t being saved." That has no button, and covers and moves nothing. It doesn't come up for the sound's switch, or for Undo or Start over with no harvest to take back.
- Once storage works, the tab's next harvest, undo or hint saves all of its play, and keeps what other tabs have saved.
- Where two tabs played one season, the diary keeps the better rosette, the better star, the higher count of hints, and the game of the tab that saves last. A tab that only took hints there follows the other's game.

Limits:

- Other tabs don't know of a hint until it's saved, and a reload forgets it with all other unsaved play, so a star can be earned after it.
- Two tabs that save within a few milliseconds of each other can lose one of the saves, with its rosette, star or count.
- A rosette is kept as a number of harvests, without its moves, so a diary that's edited by hand can fool its owner.
- A diary from before there were stars keeps its games and rosettes, with no stars and counts of zero. Its seasons have to be won again for a star, and its old hints don't stand in the way.

### A damaged diary

- An entry that can't be read costs only its own season's game, rosette, star and count. If it can be read but the rules refuse its moves, it costs only the game, and that's found when its season is opened.
- If a season has two entries, it keeps the game and rosette of the one with the better result, the better star and the higher count.
- A name that the page doesn't know, in an entry or beside the entries, is damage, but all the rest is kept. So is a value that the page understands but would never write, such as `null` for the moves.
- Text that isn't JSON, or has no object of entries, is no diary at all. The page then goes back to an earlier release's diary, or else starts an empty one. All these rules go for that earlier diary too, while it's the one in use.
- In each case the top of the page says "Some of your saved play couldn’t be read." until a save mends the diary, except that the notice of unsaved play takes its place. If that notice was in the way, or the save is the first to meet the damage, a toast says so until it's dismissed.
- That save first copies the damaged text to the key "a-year-of-honey.diary.unread" beside it, if there's room. Only the latest such text is kept.

Limits:

- An entry for a season that doesn't exist, such as "13" or "gentel-1", isn't damage, and is kept. So a rosette that's filed under a mistyped season doesn't show, and nothing is said.
- A count of hints is lost with an entry that can't be read, or if its name is mistyped.
- A diary that isn't JSON loses every rosette and star, even if it only lacks its last character. The page keeps the text, but has no way to get it back.

## The code

It's all in site/src, apart from site/style.css, whose top lists the layouts.

| Part | Files |
|-|-|
| The rules | hex, frame, shapes, honey, comb, game, position |
| Seasons | season, solver, advice, walkthrough, almanac, wild, choice |
| The record of play | diary, diary/reading, diary/unsaved, rosette, progress |
| Lemmas | proofs/comb, proofs/game, proofs/solver, proofs/walkthrough |
| Drawing and wording | geometry, flow, words |
| The page's state | play, saves, replies, hints, motion, sound, focus |
| Views | app, board, picture, forecast, calendar, orders, controls, ending, answer, picker, help, meadow, art |
| What the views share | modal, presses, commands |

A file's tests are beside it, and the others are named for their subject: layout, styles, clicks, taps, rosettes, stars, unsaved, tabs, damage and releases. They open a game with helpers.tests, and build its diary with diaries.tests. position.stet, the model in tabs.tests, and the tests' own searches and expected words are there to check the code, so they must never be merged with it.

The page uses Stet's look, icons, dialogs, toasts and shortcuts. It leaves out these parts, which might have fitted:

- extra/undo keeps its history in memory. Here the saved list of moves is the history, so Undo still works after a reload.
- widgets/list_keys moves along a row or a column, and the comb's keys have to move over hexagons.
- widgets/tooltips would cover the cells that you're comparing, so the look ahead has a panel of its own.
- The notices of unsaved play and of damage aren't toasts, since they stay until a save works, and a toast would cover a phone's buttons.
- The answer's warning isn't a `dialog.confirm`, so that it works as Hint's does, by a second press.
