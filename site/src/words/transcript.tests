import ../rules/game { Game, Move, replay }
import ../rules/nights { Night }
import ../rules/stories { listens, offers, whole_night, whole_story }

test "whatever is played, every event can be told" (moves: List<Move>) {
  game = replay(moves)
  for at in 0..game.ledger.events.size {
    expect lines(game, at).all(line => not (line.deed + line.speech).is_empty())
  }
}

test "a memory names the evening that it comes from" {
  game = replay([:go_home, :answer(:gracious), :go_home])
  expect game.ledger.pile(:you).map(id => memory(game, id)) == [
    "On the first evening, I wished you good evening.",
    "On the third evening, I offered you my hand.",
  ]
}

test "after two refills, the kappa doesn't recall two pearls as its only one" {
  bows = List.filled(3, Move.offer(:bow))
  mercy = List.filled(4, Move.listen) + [Move.refill]
  first = [Move.answer(:gracious)] + bows + [Move.offer(:gift(:cucumber))] + mercy
  sweeteners: List<Move> = [:offer(:question), :offer(:question), :offer(:apology)]
  second = [Move.go_home] + bows + sweeteners + [:listen, :listen] + mercy
  game = replay(first + second)
  pearls = game.ledger.pile(:you).map(id => memory(game, id)).filter(told => told.contains("pearl"))
  expect pearls.size == 2 and not pearls.any(told => told.contains("only"))
}

test "each meeting tells what's unanswered, with the evening on which it was said" (seed: u32) {
  var game = Game()
  var unanswered: List<Text> = ["On the first evening, I wished you good evening."]
  for move in whole_story(seed) {
    start = game.ledger.events.size
    _ = game.play(move)
    :story(evening) = game.occasion else panic("the story has strayed into spring")
    if move is :answer(_) { _ = unanswered.pop() }
    for at in start..game.ledger.events.size {
      told = lines(game, at)
      expect not told.is_empty()
      match game.ledger.events[at] {
        :gestured(gesture) =>
          unanswered.push("On the {evening.name} evening, I {script(gesture).memory}.")
        :met_again(_) => {
          expect told.filter(line => line.voice == :memory).map(line => line.speech) == unanswered
          expect told.any(line => line.speech == tally(unanswered.size))
        }
        else => {}
      }
    }
  }
}

test "an answer is told in the manner that you chose, and names what it settles" {
  game = replay([:go_home, :answer(:blunt)])
  expect lines(game, game.ledger.events.size - 1) == [
    Line { voice: :you, speech: "I can see that.", settles: "Its wave" },
    Line { voice: :kappa, speech: "Then I shall put my arm down." },
  ]
}

test "the village is said to be mended only if the request was granted" {
  gifts = each(0, 1)
  offers = [Move.offer(:request(:sluice))] + List.filled(gifts, Move.offer(:gift(:cucumber)))
  game = replay(offers + [:listen, :listen])
  at = game.ledger.events.find_last_where(event => event is :replied(_, _, _))
    else panic("no reply")
  expect lines(game, at).count(line => line.deed == tale(:sluice).outcome) == gifts
}

fn all_told(game: Game) -> Text {
  var told = opening(game.occasion)
  for at in 0..game.ledger.events.size { told.append(lines(game, at)) }

  memories = game.ledger.pile(:you).map(id => memory(game, id))
  (told.map(line => "{line.deed} {line.speech}") + memories).join(" ")
}

test "nothing that's said on a spring night belongs to another season" (seed: u32) {
  for night in Night.all {
    told = all_told(replay(whole_night(night, seed), night: night)).lower_ascii()
    for phrase in ["winter", "autumn", "in spring", "since spring", "last night", "first evening"] {
      expect not told.contains(phrase)
    }
  }
}

test "the heron is greeted in spring, and is still being seen off in the story" {
  moves = offers(5, :question) + listens(1)
  expect all_told(replay(moves)).contains("goodbye since spring")
  expect all_told(replay(moves, night: :late_answer)).contains("hello since the thaw")
}

test "each night has its own name and opening lines" {
  expect Set.of(Night.all.map(night => prologue(night).title)).size == 12
  expect Set.of(Night.all.map(night => opening(:spring(night))[1].deed)).size == 12
}
