import ./game { replay }
import ./stories { whole_story }

test "a forecast comes true" (moves: List<Move>, offers: List<Offer>) {
  var game = replay(moves + offers.map(offer => Move.offer(offer)))
  foretold = forecast(game).map(step => step.reply)
  start = game.ledger.events.size
  while game.play(:listen) {}

  var heard = List<Reply>()
  for event in game.ledger.events[start..] {
    if event is :replied(_, _, reply) { heard.push(reply) }
  }

  expect heard == foretold
}

test "an offer's effect counts the cost of cutting in" {
  game = replay([:offer(:bow), :offer(:bow), :listen])
  expect if_answered_next(game, :compliment)?.after == Temper { liking: 2, water: 7 }
}

test "at every point of a story, the kappa follows the forecast to its end" (seed: u32) {
  var game = Game()
  for move in whole_story(seed) {
    var heard = copy game
    for foretold in forecast(game) {
      expect heard.ledger.top(:kappa).map(id => heard.ledger.offer_at(id)) == foretold.offer
      start = heard.ledger.events.size
      expect heard.play(:listen)
      expect heard.ledger.events[start] is :replied(_, _, reply) and reply == foretold.reply

      expect foretold.dives == (heard.temper != foretold.after)
      water = if foretold.dives { 9 } else { foretold.after.water }
      expect heard.temper == Temper { ..foretold.after, water }
    }

    expect not heard.allows(:listen)
    _ = game.play(move)
  }
}
