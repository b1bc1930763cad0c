# Manners at the River

Manners at the River is a conversation puzzle that runs in a web page. A kappa is a river creature of Japanese folklore, which keeps its strength in a dish of water on its head and must return every courtesy. You have four evenings to get its help with four village troubles. The story has five drawn endings, three of friendship and two of grudge, and there are twelve short puzzles for when the kappa returns in spring.

## Run it and mend a trouble

You need Stet and Node 22.15 or later. Run this in the project's folder, and open http://127.0.0.1:8080.

    stet run

On a first visit, the kappa wishes you good evening.

1. Click **Good evening to you.** That gracious answer raises its mood from 4 to 5.
2. Click **The blocked sluice** to ask for help. The chart says "The blocked sluice: it will refuse.", because that trouble needs a warm kappa with a full dish.
3. Click **Cucumber**, which lands on top of your request. The chart now says "The blocked sluice: it will help."
4. Click **Listen**. The kappa answers the newest courtesy first, so it eats the cucumber, and its mood rises to 8.
5. Click **Listen** again. It reaches your request, and the sluice's button says "Mended".

The whole game goes like that. You ask for help, pile courtesies on top of the request, and listen as the kappa works its way down. It pays you courtesies too, so answer those before you click **Go home**.

`stet test` runs the tests, some of which need Chromium, and `stet prove` proves the claims. `stet release` writes the site to site/dist.

## Limits

- The released site must be served at the top of its site, and not in a subfolder.
- A browser that's killed can lose its last minute of moves, and a new lantern or ending along with them.
- Stet's pages are experimental, and this one has been tried only in Chromium.

## The rules

An *evening* is one meeting of the story, and a *night* is one spring puzzle. Both have the same rules of play. Each subject below says which of its rules are proved, and [How it's checked](#how-its-checked) says how far the proofs and the tests go.

### Courtesies and debts

These rules are proved.

- Every courtesy opens a debt that lasts until it's answered in any way, even overnight. You and the kappa each have a pile of just your open debts, in order.
- Both of you answer from the top of the pile. The kappa chooses its reply by the mood and water that it has at that moment.
- Each courtesy is settled at most once. Listening settles one of the kappa's debts, answering settles one of yours, and no other move settles any.
- Each new evening opens by recalling all that you owed as you left, once each, and nothing else. A debt counts even if you had no incense left to answer it.
- Once play has begun, the only courtesies in your name are those that you chose. The kappa and the visitors add just an interruption that's due, the kind of courtesy that a reply calls for, a pearl for a refill, and a greeting each evening.
- You *cut in* by paying a courtesy while the kappa is partway through its pile. That starts with a reply that leaves it still owing, and ends when the pile empties, it spills, someone adds to the pile or the evening ends.

### Moves and incense

These rules are proved.

- Until the end you always have a move, and after it you have none.
- Unless the dish is dry, you can listen for as long as the kappa owes anything, and while incense is left you can answer or pay a courtesy. Each answer or courtesy, including a request, burns one mark of the evening's incense.
- You can give only what's in the basket, and that uses it up.
- You can ask only about a trouble that has come to light, which in spring is one of the night's, and that isn't mended or already waiting. A refusal settles a request, so to ask again is a new courtesy.
- No move rewrites what has happened, and a move that's refused changes nothing.

### Mood, water and favors

The kappa is cross at a mood of 1 to 3, wary at 4 to 6 and warm at 7 to 9. Its dish is low, half or full at the same amounts of water. These rules are proved.

- A trouble is mended just when its request is heard in that trouble's mood and dish, or with a favor due. It's mended once, and stays mended.
- After a reply, the mood and water are as that reply leaves them, except that a kappa that now owes nothing and isn't dry *dives* to fill its dish.
- A gracious answer adds 1 mood, up to 9. A blunt one or cutting in costs 1, down to 1. None of these moves a kappa that's grateful or bitter.
- Overnight its dish fills. Its mood cools to 5 at most, and then loses 1 for each answer that you owe, down to 1.
- The dish *spills* dry only when a warm or grateful kappa returns a bow while low on water. Only then can you refill the dish or bargain, and you can't leave or make any other move until you have.
- A refill earns one favor, and the kappa is grateful just while that's due. It goes to the next request that the kappa reaches, even one that it would have granted anyway. A second refill before then still leaves you one.
- A bargain earns every favor, and makes the kappa bitter. No favor or bitterness carries over to the next evening.

### Endings

These rules are proved.

- The story ends just when you leave the fourth evening, even if the kappa still owes you.
- It ends in friendship just when you never bargained, and the mood, less one for each answer that you owe, is 4 or more.
- A friendship is the endless bow if the kappa owes five replies or more, the festival if all four troubles are mended and nothing is owed, and otherwise fish at the door.
- A bargain ends in the oath, and any other grudge in the empty rock.

### Spring nights

**Spring nights** lists the twelve puzzles. Each has its own troubles, opening mood, water, piles, basket, interruptions and incense. Its *par* is the fewest marks that any win burns. These rules are proved.

- A night ends just when you go home, and has none of the story's endings.
- You win just when you go home with its troubles mended, both piles empty, no bargain made and a mood of 4 or more, so never with a grudge. The reasons found for a loss are all those that hold, and no others.
- A win at par without asking Grandmother lights a gold lantern, and any other win a paper one. Each night keeps its best.
- The first three nights are open, and one more for each night that has a lantern. Only an open night or your attempt's own can be started, and it starts with no moves and Grandmother unasked.
- One attempt is kept at a time, and you can switch between it and the story without losing a move. Choosing its night in the list loses none either, and returns to it even if it's over, unless another tab has gone on. Choosing another open night drops it.

These are only tested.

- Going home shows the marks, the par and the lantern, or the reasons that you lost.
- The list marks the attempt "Under way", "Won" or "Lost". Unless it's won, the list warns that another night will drop it.
- Twelve lanterns of either kind earn a picture, which hangs in the list and isn't an ending.

### What the page foretells

What the chart, a dry dish's buttons and the farewell say will happen is what happens when you do that. It's proved that the list of waiting requests has just those on the kappa's pile. The rest of this subject is only tested.

- The chart shows where the pile will take the mood and water, and pointing at a button shows what that would change.
- Unless the pile is empty or will spill, the chart says how many answers you'd owe after hearing it out. It then says whether you'd part friends on the last evening, or whether you'd win on a night.
- A dive is the chart's last leg, dotted and blue, and is in its words too. The chart stops at a spill, so it shows no dive beyond one.
- Where the chart is below the buttons, as on a phone, a strip stays above them as you scroll. It has the mood, the water, the chart's verdict and its last sentence.
- A courtesy's button says "then fills its dish" if a dive would follow its reply, even if a visitor's courtesy will be answered first. A request's button says only what it needs.
- Over a dry dish, **Refill the dish** names the topmost request that's waiting, and **Bargain** names them all. If there's none, both say that you have yet to ask, or, with no incense or no trouble left to ask about, that no help can come of it tonight. Both stay available. **Bargain** always warns of the grudge, and in spring that it loses the night.
- **Say farewell** asks first if there are debts or incense left, or if it would end in a grudge. Whenever it asks, it says whether you'd part friends, without naming the ending. On a night, **Go home** asks first just when you'd lose, and says why.

### Grandmother

In the story Grandmother always has advice, and on the last evening she guards the friendship. It's *safe* if you'd part friends by answering graciously for as long as you can, and then saying farewell. If it wouldn't be safe after the whole pile, refilling at any spill, she picks a point to stop at. Of the safe points on the way, counting this one, that's the earliest with the most troubles mended. If there's none, or the dish is dry, she advises as on any evening.

- If that point lies ahead, she says how many times to listen, and to stop there. She mentions refilling if it will spill by then. This outranks her other advice.
- If it's this one and no incense is left, she says that listening on would cost the friendship, and to leave now. That outranks her other advice too.
- If it's this one and incense is left, she says that listening on would risk the friendship, but only in place of advice to hear the pile out.
- Either warning says if the whole pile would also mend a trouble.

Given what she foresees, it's proved that the point is picked as described, and that her advice keeps these three promises.

- She never urges you to hear out a pile that would leave a safe friendship unsafe.
- She never tells you to leave if some listening would safely mend a trouble. If the whole pile would be too much, and the dish isn't dry, she tells you to stop partway.
- With no incense left and no such mending, she always tells you to leave if the pile would turn a friendship into a grudge.

Those proofs are about the kind of advice that the page shows. The rest is only tested: her words for each kind, that she foresees rightly, the count that she gives, her warning while incense is left, her naming a stop that mends nothing, and that she warns at no other time.

On a night she speaks only when you click **Ask Grandmother**. It's proved that this makes no move and burns nothing, and that the attempt remembers it through moves, taking back and visits to the story. These rules are only tested.

- She names a move that begins a cheapest win and the marks that it burns in all, or says that going home would win, or that no win is left.
- Her words go at your next move or a reload. Her latest words come back if you take back the moves made since, and go for good if you step back further.

### Taking back a move

**Take back** undoes your latest move and all that it brought on, at once, in the story and in spring. You can press it again and again, even after a reload, as far as the opening of the story or the night, where it's disabled. No button restores a move that you've taken back.

It's proved that any move can be taken back, and that one press leaves just the moves that you had before it. If a save ends in moves that aren't allowed, they go with the latest one that was, so they never cost a press. These rules are only tested.

- It's free. Marks that you take back don't count against par, and it doesn't rule out gold.
- The button is beside **Go home** during play, where it stays put from one press to the next. It's also in each evening's dialog, under an ending and on a night's result.
- Once you click or tap it in one of those three places, a click or tap where it was does nothing, unless that lands on **Take back**. This lasts until two seconds pass without one. The rest of the page and the keyboard work at once.
- Stepping back to the start of an evening doesn't open its dialog in that tab. Going home into it again does, and so does a reload there, as at the start of any evening.

### Starting again

These rules are only tested.

- In the story, **Try again** offers **Redo this evening** and **Start over**, which erase the latest evening or the whole story. **Play again**, under an ending, erases the whole story too. Both ask first, with the focus on the choice that keeps it.
- On a night, **Try again** starts a fresh attempt at once.

### Saves and tabs

The browser saves the list of your moves, so a reload carries on with the same evening or night. All tabs share the story, the attempt, and which of the two is showing. These rules are proved.

- The game is always its opening with each saved move played in turn, under today's rules. A saved move that isn't allowed is passed over.
- A move, a taking back, a question to Grandmother, a restart or a new night is dropped if the game has gone on since it was offered, as it may have in another tab. Otherwise a move is saved just when it's allowed.
- Every change keeps the endings that you've seen and the lanterns that you've lit, with the nights that they opened, even if you take back going home. It adds just the ending that the story has reached, or the lantern that the attempt has earned.
- Nothing that you do on a night changes the story's moves or its endings, and no move, taking back or restart in the story changes spring.

These are only tested.

- A tab whose choice is dropped shows you the newer game.
- Endings and lanterns outlast any change of rules.
- A damaged save keeps each ending and lantern that can be read. The story and the attempt each carry on from the moves before their first unreadable one.
- An attempt at an unknown night is dropped, and one that can't say whether you asked Grandmother counts as having asked. Text that isn't a save at all, which includes broken JSON, starts afresh.
- If anything couldn't be read, even an unknown field, a notice says that some of the save was lost. It stays until it's dismissed, and comes back on each visit until the game is next saved.

## How it's checked

### Where the proofs stop

A rule that's proved holds for any sequence of moves, and no sequence makes the rules of play crash or hang. The proofs have these gaps.

- They cover site/src/rules, and not what the page draws or the browser stores. The forecast, the advice, the search, the save, the words and the views aren't proved free of crashes, and keep their run-time guards.
- They take the game's tables as given, so a wrong entry could pass. The tables say which reply goes with which mood and dish, what each reply does, what each trouble needs, what each evening and night brings, and each night's par.
- They don't cover the opening mood, water and basket, or a night's opening piles. Tests check those for the story and the first three nights.
- Some jobs around the save are only tested: showing the story or the night that you chose, telling the save which game you were looking at, and working out an attempt's lantern from what's saved of it.
- The rules about a move are claims on `Game.play`, which is today the only way for another module to change a game. A second way would be held only to the claims below `type Game` and `type Ledger`.

### What the tests do

- They play generated stories and nights against a plain model after every move, which checks the incense and who interrupts when. All through such games, they compare what the page and Grandmother foretell with playing on. They also check the evening given for each memory, where a redo goes back to, and that spring has no phrase from another season.
- They compare the reply to every courtesy but a request, in every mood and dish, with a second table. That was written from the first, as SPEC.md has no numbers, so it only catches a change. What each trouble needs has examples.
- They check generated mixes of moves and taking back against a stack of the earlier games, saving and reading at each step. They also read generated saves that have junk in them.
- `stet test --scripts` checks the pars and Grandmother's search at all seven million positions of the twelve nights, against trying every move on the game itself. It stops where you owe more answers and requests than there's incense for. It counts games as one position if they agree in the kappa's pile, the size of yours, the mood, water, incense, basket, troubles and cutting in.
- One test bounds her search after each night's first move. Timed by hand in Chromium, her slowest answer took 0.2 seconds.
- Examples on the page check the five steps above, the piles, gifts and memories, each ending and its picture, the list of nights and their lanterns, Grandmother's words, **Take back**, saves and two tabs at once. They also check double clicks, that no one button erases a story, and the strip, the buttons and the dialogs on small screens.

Nothing tests how the animations look, how the notes sound, most of the dialogue's wording, or that each night has its own trick.

## The code

The code is in site/src, where each .tests file sits beside what it tests, and helpers.tests has what the page's tests share.

- rules/ has the game and its claims, and rules/ledger.stet is the place to start. rules/search.stet has a light copy of the rules of play, for speed, so change it with them. checks/every_position.stet, at the top of the project, holds the two together.
- words/ has the script, art/ has the drawings, and views/ has the parts of the screen.
- A button changes the game by passing a `Change` to `make` in story.stet, and a claim in app.stet stops it from skipping that. rules/save.stet says what the change does, save_slot.stet keeps the result in the browser, and rules/salvage.stet reads it back.

The page uses Stet's look, dialogs and icons, and a toast for a damaged save. The story's own news belongs in the conversation. It leaves out tooltips, since each button prints its effect where a finger can see it too. The nights are buttons in a fixed order, with nothing for extra/data_table to sort or filter. It doesn't use the tabs widget, since the chart and the conversation are read together and spring opens with a list to choose from, or shortcuts, since every move is a button on one screen. It doesn't need extra/undo, because dropping saved moves does that job and outlasts a reload.
