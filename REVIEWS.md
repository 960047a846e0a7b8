# Reviews

## 2027-01-09, at 82b52e8

I drove the built page in Chromium. Cells are numbered as in the saved moves, and each case starts with no diary unless it gives one.

### Bugs, worst first

1. **After one failed save, a save in another tab stops this tab from ever saving again, and its wins are lost.**
   - Input: open season 1 in tab A and season 3 in tab B. In A, harvest 9. Fill the site's localStorage, and harvest 17, which brings up "Your changes couldn't be saved on this device." Free the storage, and dismiss that notice. In B, harvest 6. In A, harvest 0 to win, press Next season, and win season 2 by 5, 6, 3 and 6. Reload A.
   - Right: both seasons keep a gold rosette and a gold star, since storage worked when they were won. README.md says that the tab saves "when it next can", and that an earned star is never lost. Without B's harvest, both are kept.
   - Seen: both cards showed a gold rosette and a star, and no notice came back. The stored diary stayed `{"entries":{"1":{"moves":[9]},"3":{"moves":[6]}}}`, so after the reload both rosettes and both stars were gone. A hint whose save failed is never saved either, after the same steps.
2. **The notice of a failed save has a button that can't be read.**
   - Input: block the site's storage, or fill it, and make a harvest.
   - Right: the button shows its word, "Dismiss". It matters, since at 1280x800, 375x667 and 390x800 the notice covers Undo, Start over and Hint until it's dismissed or the page is scrolled. On those phones it covers the status too, where hints appear.
   - Seen: a blank button. Its text is rgb(252, 250, 246) on rgb(255, 253, 246), and in dark mode rgb(21, 19, 17) on rgb(43, 34, 25).
3. **Picking an ended season from the list doesn't show its card, if it's the one that's open.**
   - Input: in season 1, harvest 9, 10, 10 and 10 to lose. Press See the comb, then Seasons, then "1. The Back Garden".
   - Right: the card shows. README.md says that "a season that has ended shows its card whenever it's opened".
   - Seen: no card, and so no "Show the answer".
4. **Hint's warning still offers the chance of a star after the answer has ended it.**
   - Input: lose season 1 as above. Press Hint once, press Show the answer twice, and press Escape.
   - Right: the warning goes, as the answer's does once a hint is taken. The count is 1, so no star is left to lose, and README.md gives the warning only to a season that has had no hint.
   - Seen: the status still says "A hint ends this season’s chance of a star. Press Hint again to take one."

### Known gaps, for the owner to decide

I tried each of these. README.md names all but the first.

- Once the notice of a failed save is dismissed, later failures say nothing. A player can go on winning with no sign that none of it is kept.
- With storage full, see season 1's answer and reload. Free the storage and copy the answer, and it earns a gold star. The owner has accepted this for Hint.
- A diary that lacks only its last character loses every rosette and star, though each entry in it is whole. The page does say so and keeps the text, but offers no way to get it back.
- Two tabs that save at the same instant lose a whole save, and not just a count of hints. With a script winning seasons 1 and 2 together, one rosette and its star were lost in 10 tries of 10. A person could hardly do it by hand.
- Win season 1 unaided by 9, 17, 7 and 0, and then see the answer. The card says "With 1 hint." of a win that had none. That's part of the open question in README.md.

### Tried, and found right

- The twelve seasons, 18 wild combs and 6 daily ones, against a separate model with its own search. That compared the month for gold, the comb and the look ahead through a random game, hints after its first two harvests, and the answer's pictures, outlines and captions. Following each answer by random cells won gold, and no star. Nothing differed.
- Double clicks and double taps whose second half lands on Try again or Start over, also with reduced motion. Shortcuts with Ctrl, Alt or Meta, and from inside the list and the answer.
- Killing the browser just after a win, returning by Back after another tab's hint and harvest, and playing with storage blocked.
- 21 odd addresses, such as the largest seed and the next, years 0 and 9999, and 29 February.
- Time: the slowest of about 70 hints in seasons 9 to 12 took 0.15 s, and the slowest of 60 fiendish combs opened in 0.4 s.
- Two cards on eleven more sizes of screen, from 320x568 up. No button was covered, and nothing scrolled sideways.

Not tried: other browsers, a real phone, a screen reader and the sound.

## 2027-01-09, a second look, at f124c03

The code hasn't changed since the review above, so its four bugs stand. I drove the released page in Chromium, and looked where that review didn't.

### Bugs, worst first

1. **A diary with no object of entries can pass as sound, so every rosette and star goes without a word.**
   - Input: the diary is `{"entrees":{"1":{"moves":[],"best":3,"unaided":3},"2":{"moves":[],"best":4,"unaided":4}}}`, which has one wrong letter. Open season 1, press H twice and harvest 9. `{"entries":null}` and `{}` do the same.
   - Right: README.md says that text which "has no object of entries is no diary at all". So the page says "Some of your saved play couldn’t be read.", goes back to an earlier release's diary if there is one, and copies the text to "a-year-of-honey.diary.unread" at the first save. It does say so and make the copy for the text `null`.
   - Seen: no notice, no rosettes, and no ".unread" key after the save. With `{}`, an earlier release's `{"entries":{"1":{"best":3}}}` was passed over too, and the list had no rosette. The first two texts were left under a key that ends in ".replaced", which neither the page nor README.md mentions.
   - A wrong letter inside an entry is as silent. `"bfst":3` loses that season's rosette, and `"himts":3` puts its count back to zero.
2. **A slow double tap on "Back to September" presses Start over, and the whole game is lost.**
   - Input: on a 390x800 touch screen, the diary is `{"entries":{"12":{"moves":[20,24,26,10,3,30,0,0],"hints":1}}}`. Open season 12 and tap Hint. Then tap twice at one spot, 20 pixels inside the left end of "Back to September", with the finger coming down 0.46 s apart.
   - Right: the first six harvests stay, as after one tap. That's Hint's button, and README.md says that "clicks or taps that the browser counts as a double or triple click are one press". Start over can't be undone, and wasn't under the finger when the double tap began.
   - Seen: the first tap went back, and Start over slid under the finger. The browser counted the second as a double click (`detail` was 2), and the saved moves became `[]`, in 4 tries of 4. Slower taps, which it counts as two, lose the game too, as they do on season 1's "Back to June" after 9, 10 and 10. Taps under 0.4 s apart were safe, and so was a mouse's double click.

### Gaps, for the owner to decide

- "Solved today. Play it again", in the list, doesn't start the comb again. If the won game is still saved, it opens the gold card, whose "More combs" leads back to the list. Start over is the way to play it.
- In a window just over 736 pixels wide and not upright, the comb is smaller than on a phone. Season 12's is 165 pixels wide at 740x700, where the look ahead's is 198, and it's 202 at 768x730. A narrower window of 683x650 gives it 276.
- The shortcuts go by the letter, so with a Russian layout the U key doesn't undo. Caps Lock is fine.

### Tried, and found right

- About 2,000 random clicks, taps, keys, Backs and Forwards in two tabs, some during the animation. There was no error, no count fell, and no patch was hinted or answer shown with a count of zero. At 81 points the page matched a freshly opened tab. None of those games was won.
- A tab left open from the release before stars (bc1ec8f). It says that it can't save, and erases no newer star or count.
- Killing the browser after a hint, and after carrying over an earlier diary. Killing it after a win, and then opening two tabs at once. Everything came back.
- The captions in the ticket's cases 1 to 5, the tracks in case 3, and case 6's stars on a phone.
- Very quick taps on the comb, a long press, two fingers, and turning the phone between taps. Held Enter and Escape, and opening the list during the last harvest's animation.
- The comb of the day in three time zones and four locales, the copied link, a site in a subfolder, and clearing the site's data during play.
- The chimes' notes are scheduled, and the switch in another tab stops them.
- Dark mode and forced colors. On 15 sizes of window, pointing never moved the comb, and Hint stayed under the mouse through its steps.
- A diary of 5,000 seasons, with which a harvest took 0.05 s.

Not tried: other browsers, a real phone, a screen reader, and listening to the sound.
