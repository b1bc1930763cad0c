# Reviews

## 2027-01-08, at efecbdb

No bug was found.

### What was tried

All of this was on the built page, in Chromium.

- 53 random games, of the story and all twelve nights, with reloads and 1,336 presses of "Take back". After each press, the gauges, piles, buttons, chart and conversation were as they had been before the move.
- Every night, won by following Grandmother (paper, at par), and then again with each move made, taken back and made again (gold). The lanterns outlasted a taking back and "Start over".
- Stepping a 47-move story back to its opening, by mouse and by touch, at eight screen sizes. Shorter ones by keyboard, and holding Enter down. A pile of 37.
- Double clicks that uncover another button, such as "Stay" over "Take back", and a night over "Ask Grandmother". The second click did nothing.
- Taking back in two tabs, and while the other was being asked about going home. Full storage, which gets a notice. Saves that were cut short, empty or partly unreadable.

### For the owner to decide

1. **Pressing "Take back" again in the same spot can make a move.** At 1280 by 800: Bow, go home and leave. Click "Take back" in the dialog, and click again a second later without moving the pointer. The button is elsewhere by then, so the click answers "Yes, yes.", and mood falls to 3. Under an ending, the same two clicks give the kappa a cucumber. The ticket wants you to be able to keep pressing. The stray move can be taken back, and the keyboard isn't affected.
2. **With one mark left, Grandmother can still talk you out of a friendship.** README.md promises her warning only when no incense is left. On each of the first three evenings, answer graciously and go home. On the fourth: answer graciously, "The great catfish", "The blocked sluice", Question, Praise, Cucumber twice, Question twice. Leaving now would part friends, but she says "That pile is just right. Now hush, and listen." Listen until she stops saying so, which is eight times. The sluice is mended, but you owe 7, and no use of the last mark avoids the grudge. The chart does say "You would not part friends."
3. **"Play again" erases the finished story without asking,** and it's right beside "Take back". After one slip there, the farewell can't be taken back, and only the ending is kept. "Try again" asks before it does the same.
4. **A save that's cut short loses every lantern and ending,** as README.md says of broken JSON. With its last five characters removed, a save with twelve gold lanterns opened with none, and the notice. The text is kept under "manners-at-the-river.unread", but the page offers no way to get it back. It was cut by hand: the page was never seen to write such a save.
