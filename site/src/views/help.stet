import ./broad_dialog { BroadDialog }

pub view Help(on.close) {
  <BroadDialog title="Manners for visitors" on.close={on.close()}>
    <div class="rules">
      <Rule title="Four evenings, four troubles">
        "The kappa helps with a trouble only if it reaches your request in the right mood, with the right water in its dish. The chart marks where that is."
      </Rule>
      <Rule title="The newest comes first">
        "Each courtesy lands on top of its pile, and each time you listen, it answers the top one. The chart’s line shows where the pile will take it."
      </Rule>
      <Rule title="Keep it owing">
        "As soon as it owes nothing, it ducks under and fills its dish. To add to a pile that it has begun to answer is to cut in, which costs 1 mood."
      </Rule>
      <Rule title="You have a pile too">
        "“+1 owed” means that it will pay you a courtesy back. Whatever you leave unanswered is recalled at your next meeting, and costs 1 mood."
      </Rule>
      <Rule title="Mind the incense">
        "Each courtesy or answer of yours burns one mark. Listening is free. Overnight its dish fills and its mood cools to 5 at most, but both piles stay."
      </Rule>
      <Rule title="It can’t resist a bow">
        "A warm kappa with a low dish will bow itself dry. Refill the dish to earn one favor, or bargain for all that you can ask that night, and a grudge."
      </Rule>
      <Rule title="Twelve spring nights">
        "“Spring nights” has twelve puzzles of one evening each, with the same manners. Three are open at first, and each night won opens another. The story waits while you play them."
      </Rule>
      <Rule title="Winning a night">
        "Go home with its troubles mended, both piles empty, no bargain made and a mood of 4 or more. Par is the fewest marks that any win burns. “Try again” starts the night afresh."
      </Rule>
      <Rule title="Gold and paper">
        "“Ask Grandmother” names a move toward the cheapest win, or says that none is left. A win at par without asking lights a gold lantern, and any other a paper one. Light all twelve for a picture."
      </Rule>
      <Rule title="A slip can be undone">
        "“Take back” undoes your latest move and all that came of it, as often as you like. It’s free, and doesn’t rule out gold. You keep your endings and lanterns, and asking Grandmother still counts."
      </Rule>
    </div>
  </BroadDialog>
}

view Rule(title: Str, children: view()) {
  <section><h3>{title}</h3><p>children()</p></section>
}
