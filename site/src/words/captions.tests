import ../rules/game { replay }
import ../rules/nights { Night }
import ../rules/stories { hearing_out, listens, moments, night_moments }
import ../rules/winning { lantern_earned }

fn sentences(game: Game) -> List<Text> {
  told = caption(game)
  expect told.upshot() == told.details().last()
  [told.verdict] + told.details()
}

test "the chart gives the debts and the parting that hearing the pile out leads to" (seed: u32) {
  for moves in moments(seed) {
    hearing = hearing_out(replay(moves))
    var expected = List<Text>()
    if not hearing.is_empty() and not hearing.has(:refill) {
      debts = replay(moves + hearing).ledger.pile(:you).size
      expected.push("You would owe {debts.with_noun("answer")}.")
      if replay(moves + hearing + [:go_home]).ending() is some(ending) {
        expected.push("You would {if ending.is_friendship { "" } else { "not " }}part friends.")
      }
    }

    expect sentences(replay(moves)).filter(sentence => sentence.starts_with("You")) == expected
  }
}

test "the chart speaks of a dive just when listening alone ends in one" (seed: u32) {
  for moves in moments(seed) {
    game = replay(moves)
    heard = replay(moves + listens(game.ledger.pile(:kappa).size))
    dived = heard.ledger.events[game.ledger.events.size..].has(:happened(:dived))
    expect sentences(game).has("It will then dive and fill its dish.") == dived
  }
}

test "in spring it gives the dive, the debts and the outcome that hearing the pile leads to" (
  night: Night,
  seed: u32,
) {
  for game in night_moments(night, seed) {
    hearing = hearing_out(game)
    var expected = List<Text>(), left = copy game
    for move in hearing + [:go_home] { _ = left.play(move) }

    if not hearing.is_empty() and not hearing.has(:refill) {
      if left.ledger.events[game.ledger.events.size..].has(:happened(:dived)) {
        expected.push("It will then dive and fill its dish.")
      }

      expected.push("You would owe {left.ledger.pile(:you).size.with_noun("answer")}.")
      expected.push("You would {if lantern_earned(left, false) is none { "not " } else { "" }}win.")
    }

    expect caption(game).details() == expected
  }
}
