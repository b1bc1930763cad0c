// What Grandmother says when she's asked, on a spring night.
import ../rules/game { Game, Move }
import ../rules/search { cheapest_win }
import ./gestures { script }
import ./offers { offer_title }

pub fn counsel(game: Game) -> Text {
  win = cheapest_win(game) else return "This night can’t be won now, child. Try again."
  "{instruction(game, win.moves[0])} That way wins, with {win.marks} marks burned in all."
}

// She uses the words that are on the move's button.
fn instruction(game: Game, move: Move) -> Text {
  match move {
    :offer(offer) => "Choose ‘{offer_title(offer)}’."
    :answer(manner) => {
      owed = game.ledger.top(:you) else panic("there's nothing to answer")
      "Answer {manner.name}ly: ‘{script(game.ledger.gesture_at(owed)).answer(manner).you}’"
    }
    :listen => "Listen."
    :refill => "Refill the dish."
    :bargain => "Bargain."
    :go_home => "Go home."
  }
}
