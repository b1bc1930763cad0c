# Reviews

## 2027-01-08, at efecbdb

No bug was found.

### What was tried

All of this was on the built page, in Chromium.

- 53 random games, of the story and all twelve nights, with reloads and 1,336 presses of "Take back". After each press, the gauges, piles, buttons, chart and conversation were as they had been before the move.
- Every night, won by following Grandmother (paper, at par), and then again with each move made, taken back and made again (gold). The lanterns outlasted a taking back and "Start over".
- Stepping a 47-move story back to its opening, by mouse and by touch, at eight screen sizes. Shorter ones by keyboard, and holding Enter down. A pile of 37.
- Double clicks that uncover another button, such as "Stay" over "Take back", and a night over "Ask Grandmother". The second click did nothing.
- Taking back in two tabs, and while the other was being asked about going home. Full storage, which gets a notice. Saves that were cut short, empty or partly unreadable.

### For the owner to decide

1. **Pressing "Take back" again in the same spot can make a move.** At 1280 by 800: Bow, go home and leave. Click "Take back" in the dialog, and click again a second later without moving the pointer. The button is elsewhere by then, so the click answers "Yes, yes.", and mood falls to 3. Under an ending, the same two clicks give the kappa a cucumber. The ticket wants you to be able to keep pressing. The stray move can be taken back, and the keyboard isn't affected.
2. **With one mark left, Grandmother can still talk you out of a friendship.** README.md promises her warning only when no incense is left. On each of the first three evenings, answer graciously and go home. On the fourth: answer graciously, "The great catfish", "The blocked sluice", Question, Praise, Cucumber twice, Question twice. Leaving now would part friends, but she says "That pile is just right. Now hush, and listen." Listen until she stops saying so, which is eight times. The sluice is mended, but you owe 7, and no use of the last mark avoids the grudge. The chart does say "You would not part friends."
3. **"Play again" erases the finished story without asking,** and it's right beside "Take back". After one slip there, the farewell can't be taken back, and only the ending is kept. "Try again" asks before it does the same.
4. **A save that's cut short loses every lantern and ending,** as README.md says of broken JSON. With its last five characters removed, a save with twelve gold lanterns opened with none, and the notice. The text is kept under "manners-at-the-river.unread", but the page offers no way to get it back. It was cut by hand: the page was never seen to write such a save.

## 2027-01-08, at d6775e2

No bug was found. This review looked where the one above didn't, and its four cases are still open.

### What was tried

All of this was in Chromium, on the page that `stet build` or `stet release` wrote.

- 114 random stories, against a model in Python that was written from the code's rules. The gauges, the piles' sizes, the chart's words, the evening of each memory, the farewell and the ending all agreed, and so did the chart and the strip for 3,637 moves that had the focus but weren't yet made. None of these stories reached the festival.
- The layout after each of their 5,840 moves, at widths from 320 to 1080. The page never scrolled sideways, no speech or button's text was cut off, and the conversation kept its newest line in sight. By eye: a phone on its side, 320 by 256, dark mode and forced colors.
- Storage that's blocked, where play goes on with a notice. Storage that fills and is then freed, where the next save has all that was played meanwhile. Storage that's cleared under an open page.
- The browser's Back button, after another tab had played on. A night won and stepped back by keyboard. Escape on the farewell's question. A spill and a refill with the sound on.
- Where a second press of "Take back" lands after a night's result, at fifteen screen sizes. It can give a blunt answer, as in case 1 above, but never hit "Ask Grandmother" or "Try again", which can't be undone.
- Speed, with the processor slowed four times. "Take back" at the end of a 78-move story and a move on a pile of 36 each took under 0.1 seconds. Grandmother took 0.2 at most, over 28 early positions of the last four nights.

### For the owner to decide

1. **A lost night can't be stepped back into once you've looked at the story.** Night 1: answer graciously, "The blocked sluice", Question, Listen twice, go home and leave. Press "Back to the story", and then choose night 1 in "Spring nights". It starts afresh, with "Take back" disabled. The moves were saved until that click, but no button leads back to the result, and the list doesn't warn that they'll go. README.md says that switching loses no move, though it promises to carry on only with an attempt that's under way.
2. **Grandmother can have you give up a trouble when you could keep both it and the friendship.** On each of the first three evenings, answer graciously and go home. On the fourth: answer graciously, Apology seven times, "The blocked sluice", Praise. She says "Listening on would mend a trouble, but cost the friendship. Leave now." Listen just twice and say farewell, and the sluice is mended and you part friends. She weighs only leaving now against hearing the whole pile, as README.md says, but her words don't tell you that.
3. **A browser that's killed loses lanterns as well as moves, without a notice.** Win night 1 for gold, and kill Chromium 8 seconds later. On the next visit the story's earlier bow was there, but the lantern and the attempt were gone. README.md warns only of "its last minute of moves".
4. **The released site doesn't start in a subfolder.** Served at /dist/ rather than at the top of its site, it shows only "This page did not load fully." That's Stet's default, but README.md doesn't mention it.
