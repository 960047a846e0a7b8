# Reviews

## 2027-01-09, at 82b52e8

I drove the built page in Chromium. Cells are numbered as in the saved moves, and each case starts with no diary unless it gives one.

### Bugs, worst first

1. **After one failed save, a save in another tab stops this tab from ever saving again, and its wins are lost.**
   - Input: open season 1 in tab A and season 3 in tab B. In A, harvest 9. Fill the site's localStorage, and harvest 17, which brings up "Your changes couldn't be saved on this device." Free the storage, and dismiss that notice. In B, harvest 6. In A, harvest 0 to win, press Next season, and win season 2 by 5, 6, 3 and 6. Reload A.
   - Right: both seasons keep a gold rosette and a gold star, since storage worked when they were won. README.md says that the tab saves "when it next can", and that an earned star is never lost. Without B's harvest, both are kept.
   - Seen: both cards showed a gold rosette and a star, and no notice came back. The stored diary stayed `{"entries":{"1":{"moves":[9]},"3":{"moves":[6]}}}`, so after the reload both rosettes and both stars were gone. A hint whose save failed is never saved either, after the same steps.
2. **The notice of a failed save has a button that can't be read.**
   - Input: block the site's storage, or fill it, and make a harvest.
   - Right: the button shows its word, "Dismiss". It matters, since at 1280x800, 375x667 and 390x800 the notice covers Undo, Start over and Hint until it's dismissed or the page is scrolled. On those phones it covers the status too, where hints appear.
   - Seen: a blank button. Its text is rgb(252, 250, 246) on rgb(255, 253, 246), and in dark mode rgb(21, 19, 17) on rgb(43, 34, 25).
3. **Picking an ended season from the list doesn't show its card, if it's the one that's open.**
   - Input: in season 1, harvest 9, 10, 10 and 10 to lose. Press See the comb, then Seasons, then "1. The Back Garden".
   - Right: the card shows. README.md says that "a season that has ended shows its card whenever it's opened".
   - Seen: no card, and so no "Show the answer".
4. **Hint's warning still offers the chance of a star after the answer has ended it.**
   - Input: lose season 1 as above. Press Hint once, press Show the answer twice, and press Escape.
   - Right: the warning goes, as the answer's does once a hint is taken. The count is 1, so no star is left to lose, and README.md gives the warning only to a season that has had no hint.
   - Seen: the status still says "A hint ends this season’s chance of a star. Press Hint again to take one."

### Known gaps, for the owner to decide

I tried each of these. README.md names all but the first.

- Once the notice of a failed save is dismissed, later failures say nothing. A player can go on winning with no sign that none of it is kept.
- With storage full, see season 1's answer and reload. Free the storage and copy the answer, and it earns a gold star. The owner has accepted this for Hint.
- A diary that lacks only its last character loses every rosette and star, though each entry in it is whole. The page does say so and keeps the text, but offers no way to get it back.
- Two tabs that save at the same instant lose a whole save, and not just a count of hints. With a script winning seasons 1 and 2 together, one rosette and its star were lost in 10 tries of 10. A person could hardly do it by hand.
- Win season 1 unaided by 9, 17, 7 and 0, and then see the answer. The card says "With 1 hint." of a win that had none. That's part of the open question in README.md.

### Tried, and found right

- The twelve seasons, 18 wild combs and 6 daily ones, against a separate model with its own search. That compared the month for gold, the comb and the look ahead through a random game, hints after its first two harvests, and the answer's pictures, outlines and captions. Following each answer by random cells won gold, and no star. Nothing differed.
- Double clicks and double taps whose second half lands on Try again or Start over, also with reduced motion. Shortcuts with Ctrl, Alt or Meta, and from inside the list and the answer.
- Killing the browser just after a win, returning by Back after another tab's hint and harvest, and playing with storage blocked.
- 21 odd addresses, such as the largest seed and the next, years 0 and 9999, and 29 February.
- Time: the slowest of about 70 hints in seasons 9 to 12 took 0.15 s, and the slowest of 60 fiendish combs opened in 0.4 s.
- Two cards on eleven more sizes of screen, from 320x568 up. No button was covered, and nothing scrolled sideways.

Not tried: other browsers, a real phone, a screen reader and the sound.
