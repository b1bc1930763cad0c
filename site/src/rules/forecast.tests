import ./game { Move, replay }

test "a forecast comes true" (moves: List<Move>, offers: List<Offer>) {
  var game = replay(moves + offers.map(offer => Move.offer(offer)))
  foretold = forecast(game).map(step => step.reply)
  start = game.ledger.events.size
  while game.play(:listen) {}

  var heard = List<Reply>()
  for event in game.ledger.events[start..] {
    if event is :replied(_, _, reply) { heard.push(reply) }
  }

  expect heard == foretold
}

test "an offer's effect counts the cost of cutting in" {
  game = replay([:offer(:bow), :offer(:bow), :listen])
  expect if_answered_next(game, :compliment)?.after == Temper { liking: 2, water: 7 }
}
