# Manners at the River

A conversation puzzle in HTML and SVG. You have four evenings to get a kappa's help with four village troubles. It must return every courtesy, newest first, and it helps only if it reaches your request in the right mood, with the right water in the dish on its head. There are five drawn endings, three of friendship and two of grudge.

    stet run --watch    # serves it at http://127.0.0.1:8080
    stet test           # runs the tests, of which the page's need Chromium
    stet prove          # proves the claims
    stet release        # writes the site to site/dist

It's written in Stet, whose pages are experimental, and has been tried only in Chromium.

## How to play

Ask for help, pile courtesies on top of the request, and then **Listen** as the kappa works its way down. The chart shows where the pile will take its mood and water, and pointing at a button shows what that would change. The kappa pays you courtesies too, and remembers those that you don't answer. If a warm kappa bows with a low dish, it spills, and you can refill the dish or bargain.

## What's proved

These hold for any sequence of moves, in calls that return. That the code never panics isn't proved.

- The kappa only ever answers the most recent courtesy that it owes for, and chooses its reply by the mood and water that it has at that moment.
- Each courtesy, on either side, is settled at most once. No move rewrites what has happened, and a move that's refused changes nothing.
- Each new meeting opens by recalling all that you owed as you left, and nothing else.
- Every courtesy that you pay opens a debt. You can always hear one answered, unless the dish is dry or the story is over.
- Each pile holds just the open courtesies, in order.
- It agrees to a request just when it's in that trouble's mood and dish, or is grateful, or is bound by a bargain.
- The only reply that empties the dish is a bow from a warm or grateful kappa that's low on water.
- A parting is friendly just when you never bargained, and its mood, less one for each answer that you owe, is 4 or more.
- Until the end you always have a move.

## What's only tested

How far each reply moves mood and water, and which one is chosen apart from the cases above. When a courtesy may be paid, incense, gifts, interruptions and the list of mended troubles. Which of the five endings you get, and that each can be reached. The forecast, saving, and two tabs at once. All that the page says and draws, including the words and the evening given for each memory. How the animations look and how the notes sound aren't tested.

## Where the brief was silent

- You answer your own pile from the top too, so interruptions bury debts on both sides.
- A meeting is an evening. A reload carries on with the same one.
- The kappa's debts also last overnight. You may part for good while it still owes some, and the ending lists them.
- A refusal settles a request. To ask again is a new courtesy.
- A refill earns one favor that night. A bargain gets every favor that night, and always ends in a grudge. You can't leave a dry kappa.
- **Try again** takes back an evening or the whole story, as if it hadn't happened. The endings that you've seen are kept.
- The browser saves the list of your moves, so a change to the rules would change a story that's under way.

## The code

It's in site/src. rules/ has the game and its claims, and ledger.stet is the place to start. words/ has the script, art/ the drawings and views/ the parts of the screen. story.stet keeps the saved moves.

The page uses Stet's look, dialogs and icons. It leaves out tooltips, since each button prints its effect where a finger can see it too, and toasts, since all news belongs in the conversation. It has no tabs, since the chart and the conversation are read together, and no shortcuts, since every move is a button on one screen. It doesn't need extra/undo, because dropping saved moves does that job and outlasts a reload.
