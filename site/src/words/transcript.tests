import ../rules/game { Game, Move, replay }
import ../rules/stories { whole_story }

test "whatever is played, every event can be told" (moves: List<Move>) {
  ledger = replay(moves).ledger
  for at in 0..ledger.events.size {
    expect lines(ledger, at).all(line => not (line.deed + line.speech).is_empty())
  }
}

test "a memory names the evening that it comes from" {
  ledger = replay([:go_home, :answer(:gracious), :go_home]).ledger
  expect ledger.pile(:you).map(id => memory(ledger, id)) == [
    "On the first evening, I wished you good evening.",
    "On the third evening, I offered you my hand.",
  ]
}

test "after two refills, the kappa doesn't recall two pearls as its only one" {
  bows = List.filled(3, Move.offer(:bow))
  mercy = List.filled(4, Move.listen) + [Move.refill]
  first = [Move.answer(:gracious)] + bows + [Move.offer(:gift(:cucumber))] + mercy
  sweeteners: List<Move> = [:offer(:question), :offer(:question), :offer(:apology)]
  second = [Move.go_home] + bows + sweeteners + [:listen, :listen] + mercy
  ledger = replay(first + second).ledger
  pearls = ledger.pile(:you).map(id => memory(ledger, id)).filter(told => told.contains("pearl"))
  expect pearls.size == 2 and not pearls.any(told => told.contains("only"))
}

test "each meeting tells what's unanswered, with the evening on which it was said" (seed: u32) {
  var game = Game()
  var unanswered: List<Text> = ["On the first evening, I wished you good evening."]
  for move in whole_story(seed) {
    start = game.ledger.events.size
    _ = game.play(move)
    if move is :answer(_) { _ = unanswered.pop() }
    for at in start..game.ledger.events.size {
      told = lines(game.ledger, at)
      expect not told.is_empty()
      match game.ledger.events[at] {
        :gestured(gesture) =>
          unanswered.push("On the {game.evening.name} evening, I {script(gesture).memory}.")
        :met_again(_) => {
          expect told.filter(line => line.voice == :memory).map(line => line.speech) == unanswered
          expect told.any(line => line.speech == tally(unanswered.size))
        }
        else => {}
      }
    }
  }
}

test "an answer is told in the manner that you chose, and names what it settles" {
  ledger = replay([:go_home, :answer(:blunt)]).ledger
  expect lines(ledger, ledger.events.size - 1) == [
    Line { voice: :you, speech: "I can see that.", settles: "Its wave" },
    Line { voice: :kappa, speech: "Then I shall put my arm down." },
  ]
}

test "the village is said to be mended only if the request was granted" {
  gifts = each(0, 1)
  offers = [Move.offer(:request(:sluice))] + List.filled(gifts, Move.offer(:gift(:cucumber)))
  ledger = replay(offers + [:listen, :listen]).ledger
  at = ledger.events.find_last_where(event => event is :replied(_, _, _)) else panic("no reply")
  expect lines(ledger, at).count(line => line.deed == tale(:sluice).outcome) == gifts
}
