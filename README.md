# Manners at the River

A conversation puzzle in HTML and SVG. You have four evenings to get a kappa's help with four village troubles. It must return every courtesy, newest first, and it helps only if it reaches your request in the right mood, with the right water in the dish on its head. There are five drawn endings, three of friendship and two of grudge, and twelve short puzzles for when it returns in spring.

    stet run --watch    # serves it at http://127.0.0.1:8080
    stet test           # runs the tests, of which the page's need Chromium
    stet prove          # proves the claims
    stet release        # writes the site to site/dist

It's written in Stet, whose pages are experimental, and has been tried only in Chromium. The released site must be served at the top of its site, and not in a subfolder.

## How to play

Ask for help, pile courtesies on top of the request, and then **Listen** as the kappa works its way down. The chart shows where the pile will take its mood and water, and pointing at a button shows what that would change. The kappa pays you courtesies too, and remembers those that you don't answer. If a warm kappa bows with a low dish, it spills, and you can refill the dish or bargain.

## Taking back a move

**Take back** undoes your latest move and all that it brought on, at once, in the story and in spring. You can press it again and again, even after a reload, as far as the opening of the story or the night, where it's disabled. There's no redo. It's beside "Go home" during play, where it stays put from one press to the next, and is also in each evening's dialog, under an ending and on a night's result.

- **It's free.** Marks that you take back don't count against par, and it doesn't rule out gold.
- **It undoes only moves.** You keep an ending that you've seen and a lantern that you've lit, with the night that it opened, even if you take back going home. Asking Grandmother isn't a move, so that still rules out gold for the attempt. Her latest words come back if you take back the moves made since, and go for good if you step back further.
- **Stepping back to the start of an evening** doesn't open its dialog in that tab. Going home into it again does, and so does a reload there, as at the start of any evening.
- **Pressing the same spot again doesn't make a move.** Once you click or tap it in a dialog, under an ending or on a night's result, a click or tap where it was does nothing, unless that lands on "Take back". This lasts until two seconds pass without one. The rest of the page and the keyboard work at once.
- **A press is dropped** if another tab has gone on since the button was drawn. A saved move that isn't allowed never costs a press.

## What the page foretells

What the chart, the dry dish's buttons and the farewell say will happen is what happens when you do that.

- **Grandmother** guards the friendship on the last evening. It's *safe* if you'd part friends by answering graciously for as long as you can, and then saying farewell. If it wouldn't be safe after the whole pile, refilling at any spill, she looks at the points on the way where it is, counting this one, and picks the earliest with the most troubles mended. If there's none, or the dish is dry, she advises as on any evening.
  - If that point lies ahead, she says how many times to listen, and to stop there. She mentions refilling if it will spill by then. This outranks her other advice.
  - If it's this one and no incense is left, she says that listening on would cost the friendship, and to leave now. That outranks her other advice too.
  - If it's this one and incense is left, she says that listening on would risk the friendship, but only in place of advice to listen or to hear it out.
  - Either warning says if the whole pile would also mend a trouble.
- **The chart** says how many answers you'd owe after hearing the pile out, unless it's empty or will spill. On the last evening it also says whether you'd part friends if you left then.
- **A dive** is the chart's last leg, dotted and blue, and is in its words too. The chart stops at a spill, so it shows none beyond one. A courtesy's button says "then fills its dish" if a dive would follow its reply, even if a visitor's courtesy will be answered first. A request's button only says what it needs.
- **Say farewell** asks first if there are loose ends, or if it would end in a grudge. Whenever it asks, it says whether you'd part friends, without naming the ending.
- **Over a dry dish,** "Refill the dish" names the topmost request that's waiting, and "Bargain" names them all. If there's none, both say that you have yet to ask, or, with no incense or no trouble left to ask about, that no help can come of it tonight. Both stay available, and "Bargain" always warns of the grudge.

## Spring nights

The kappa returns for twelve short puzzles. A night is one evening under the story's rules of play, with its own troubles, opening mood, water, piles, basket, interruptions and incense. Three are open at first, and each night that's won opens the next that's closed.

- **You win** by going home with the night's troubles mended, both piles empty, no bargain made and a mood of 4 or more. Par is the fewest marks that any win burns. Leaving shows the marks, the par and the lantern, or every reason that you lost.
- **Lanterns.** A win at par without asking Grandmother lights a gold one, and any other win a paper one. Each night keeps its best. Twelve of either kind earn a picture, which hangs in the list and isn't an ending.
- **The chart** says whether you'd win wherever the last evening's says whether you'd part friends. **Go home** asks first just when you'd lose, and says why. **Bargain** warns that it loses the night.
- **Ask Grandmother** burns nothing. She names a move that begins a cheapest win and the marks that it burns in all, or says that going home would win, or that no win is left. Her words go at your next move or a reload, but that you asked lasts for the attempt.
- **One attempt is kept at a time,** and you can switch between it and the story. Choosing its night in the list returns to it, or to its result if it's over. The list marks it "Under way", "Won" or "Lost". Choosing another night drops it, which the list warns of unless it's won. **Try again** restarts the night at once, and forgets that you asked. No night changes the story or its gallery, and "Start over" changes nothing of spring.
- **Tabs** share the attempt, and whether it or the story is showing. A move, a question to Grandmother, a restart or a new night is dropped if another tab has gone on since it was offered.
- **A damaged save** keeps each lantern that can be read, and the attempt's moves before the first unreadable one. An attempt at an unknown night is dropped, and one that can't say whether you asked counts as having asked. Lanterns outlast any change of rules, as endings do.

Where the chart is below the buttons, as on a phone, a strip with the mood, the water, the chart's verdict and its last sentence stays above them as you scroll, in the story and in spring.

## What's proved

These hold for any sequence of moves, in the story and in spring, and no sequence makes the rules of play crash or hang. They're about the rules, and not about what the page draws or the browser stores. "Where the proofs stop" has the other gaps.

**Manners**

- The kappa only ever answers the most recent courtesy that it owes for, and chooses its reply by the mood and water that it has at that moment. You answer your own pile from the top too.
- Each courtesy, on either side, is settled at most once. Listening settles one of its debts, answering settles one of yours, and no other move settles any.
- Each new meeting opens by recalling all that you owed as you left, once each, and nothing else.
- Every courtesy, whoever pays it, opens a debt that lasts until it's answered in any way. Each pile holds just the open courtesies, in order.
- Once play has begun, the only courtesies in your name are those that you chose. The kappa and the visitors add just these: an interruption that's due, the kind of courtesy that a reply calls for, a pearl for a refill, and a greeting each evening.
- Your courtesy counts as cutting in just when the kappa is partway through its pile. That starts with a reply that leaves it still owing, and ends when the pile empties, it spills, someone adds to the pile or the evening ends.
- No move rewrites what has happened, and a move that's refused changes nothing. Taking back isn't a move, and is under "The save".

**Mood, water and favors**

- After a reply, its mood and water are as that reply leaves them, except that it fills its dish if it now owes nothing and isn't dry.
- A gracious answer adds 1 mood, up to 9. A blunt one or cutting in costs 1, down to 1. None of these moves a kappa that's grateful or bitter.
- Overnight its dish fills. Its mood cools to 5 at most, and then loses 1 for each answer that you owe, down to 1.
- The only move that empties the dish is hearing a bow returned by a warm or grateful kappa that's low on water. Only then can you refill or bargain, and then you must.
- A refill earns one favor and a bargain every favor, for that night alone. The kappa is grateful just while the one favor is due, and bitter just for the rest of a bargain's night.
- A trouble is mended just when its request is heard with a favor due, or in that trouble's mood and dish. It's mended once, and stays mended.

**Moves and endings**

- Until the end you always have a move. Unless the dish is dry, you can hear any debt answered, and while incense is left you can answer or pay a courtesy, which burns one mark.
- You can give only what's in the basket, and that uses it up. You can ask only about a trouble that has come to light, which in spring is one of the night's, and that isn't mended or already waiting.
- The story ends just when you leave the fourth evening, a night just when you go home, and no move is allowed after that. A night has no ending. The story's ending is a friendship just when you never bargained, and its mood, less one for each answer that you owe, is 4 or more.
- A bargain ends in the oath, and any other grudge in the empty rock. A friendship is the endless bow if it owes five replies or more, the festival if all four troubles are mended and nothing is owed, and otherwise fish at the door.

**Looking ahead**

- Grandmother uses none of her three ways of urging you to hear the pile out if the friendship is safe and she foresees that it then wouldn't be.
- She doesn't tell you to leave if she foresees that some listening would mend a trouble and leave the friendship safe. If the whole pile wouldn't, and the dish isn't dry, she tells you to stop partway. The point that she picks is the earliest safe one with the most troubles mended.
- With no incense left and no such mending, she tells you to leave if you'd part friends now and she foresees a grudge once the pile is heard.
- That she foresees rightly, including what's safe, is only tested. So are the count in her words, her warning while incense is left, her naming a stop that mends nothing, and that she warns at no other time.
- The list of waiting requests has just those on the kappa's pile. Its order, and what a dry dish's buttons say of it, are only tested.

**Spring**

- A night is won just when you've gone home with its troubles mended, nothing owed on either side, no bargain and a mood of 4 or more, so never with a grudge. The reasons found for a loss are all those that hold, and no others.
- A win is gold just when it burned the night's par and you hadn't asked, and is otherwise paper. A night's best lantern is gold if any of its lanterns is.
- The nights that are open are the first three, and one more for each night that has a lantern. Only an open night or the attempt's own can be started, and it starts with no moves and nothing asked.

**The save**

- A move, "Take back", "Redo this evening" or a fresh start changes nothing if the game has gone on since you chose it, as it may have in another tab. Otherwise a move goes into the save just when it's allowed.
- Each of those keeps the endings that you've seen, and adds just the one that the story has reached. The same goes for the lanterns, and the one that the attempt has earned.
- Nothing that you do on a night changes the story's moves or its gallery, and no move, taking back or redo in the story changes spring. Switching between them loses no move, and nor does choosing the attempt's own night. That returns you to it even if it's over, unless another tab has gone on.
- Asking Grandmother makes no move, but the attempt remembers that you asked. Moving, taking back and switching to the story don't erase that.
- The game at any point is its opening with each saved move played in turn, and nothing else.
- Any move can be taken back, and one press leaves just the moves that you had before it. If an old or edited save ends in moves that aren't allowed, they go with the latest one that was.

### Where the proofs stop

- They cover site/src/rules and Grandmother's advice on the last evening. The forecast, the search, the save, the words and the views aren't proved free of crashes, and keep their run-time guards.
- These jobs around the save are only tested: reading it, showing the story or the night that you chose, telling the save which game you were looking at, working out an attempt's lantern from what's saved of it, and how far back "Redo this evening" goes.
- How play opens isn't proved: the starting mood, water and basket of the story or a night, and a night's opening piles. Tests check these for the story and the first three nights.
- The rules about a move are claims on `Game.play`, which is today the only way for another module to change a game. A second way would be held only to the claims below `type Game` and `type Ledger`.
- The proofs take the game's tables as given, so a wrong entry could pass. The tables say which reply goes with which mood and dish, what each reply does, what each trouble needs, what each evening and night brings, and each night's par.

## What's only tested

- **Replies:** every courtesy but a request, in every mood and dish, against a second table. That was written from the first, as the brief has no numbers, so it only catches a change. What each trouble needs has examples.
- **The opening mood and water, the incense, and who interrupts when:** generated whole stories, against a plain model after every move.
- **The forecast, what each request's button says, the evening given for each memory, and where a redo goes back to:** all through such stories.
- **What the page foretells:** the words of Grandmother's warnings and stops, the chart's dive, debts and parting, the buttons' dive, the dry dish and the farewell, against playing on from every point of such stories, and of generated last nights.
- **The pars, and Grandmother's search:** at all seven million positions of the twelve nights, against trying every move on the game itself. Her moves win in the marks that she says, no win is cheaper, and she finds none only when there's none. That check stops where you owe more answers and requests than there's incense for, and counts games as one position if they agree in the kappa's pile, the size of yours, the mood, water, incense, basket, troubles and cutting in. `stet test --scripts` runs it, in about 40 seconds.
- **Her speed:** a test bounds the search after each night's first move. Timed by hand in Chromium, her slowest answer took 0.2 seconds.
- **Spring's play and words:** generated nights, against the plain model, against playing on for what the chart, the buttons and "Go home" foretell, and for phrases from another season. The first three nights' openings have examples. That each night has its own trick isn't tested.
- **Taking back through a reload:** generated mixes of moves and presses, written and read back at each step, against a stack of the earlier games.
- **Reading a damaged save:** generated saves, with junk among their moves, endings and lanterns.
- **By examples on the page:** that it shows the game's piles, memories and ending, that each of the five endings can be reached and has its own picture, the gifts, the drawing of the dive, saving, a damaged save, two tabs at once, double clicks, that no one button erases a story, the list of nights and its marks, their lanterns and picture, Grandmother's words, where "Take back" is and when it's disabled, that it stays put on four sizes of phone, a second press where it was, the dialog that it skips, the strip at 390 by 800, and that dialogs open at their headings on a small screen.

How the animations look and how the notes sound aren't tested, and nor is most of the dialogue's wording.

## Where the brief was silent

- You answer your own pile from the top too, so interruptions bury debts on both sides.
- A meeting is an evening. A reload carries on with the same one.
- The kappa's debts also last overnight. The story may end while it still owes: it never declines a debt, but you may walk away.
- Requests and answers always burn incense, and a debt counts even if you had none left to answer it.
- A refusal settles a request. To ask again is a new courtesy.
- A refill earns one favor that night, which goes to the next request that the kappa reaches, even one that it would have granted anyway. Favors don't add up, so a second refill before then still leaves you one. A bargain gets every favor that night, and always ends in a grudge. You can't leave a dry kappa.
- **Try again** takes back an evening or the whole story, as if it hadn't happened. The endings that you've seen are kept. **Play again,** under an ending, does the same for the whole story. Both ask first, with the focus on the choice that keeps it.
- Tabs share one story. If another tab has taken it on since you were offered a choice, yours is dropped, and you're shown the newer story.
- The browser saves the list of your moves, and a story under way is replayed under today's rules. A saved move that isn't allowed is passed over. The gallery outlasts any change of rules. A browser that's killed can lose its last minute of moves, and a new lantern or ending along with them.
- A damaged save keeps the endings that can be read, and carries on from the moves before the first unreadable one. Text that isn't a save at all, which includes broken JSON, starts afresh. If anything couldn't be read, even an unknown field, a notice says that some of the save was lost. It stays until it's dismissed, and comes back on each visit until the story is next saved.

## The code

It's in site/src. rules/ has the game and its claims, and ledger.stet is the place to start. words/ has the script, art/ the drawings and views/ the parts of the screen. story.stet keeps the save of rules/save.stet in the browser. rules/search.stet has a light copy of the rules of play, for speed, so change it with them. checks/every_position.stet holds the two together.

The page uses Stet's look, dialogs and icons, and a toast for a damaged save. The story's own news belongs in the conversation. It leaves out tooltips, since each button prints its effect where a finger can see it too. The nights are buttons in a fixed order, with nothing for extra/data_table to sort or filter. It has no tabs, since the chart and the conversation are read together and spring opens with a list to choose from, and no shortcuts, since every move is a button on one screen. It doesn't need extra/undo, because dropping saved moves does that job and outlasts a reload.
