// Checks Grandmother's search at every position of every night, against trying each move on the
// game itself. It stops only where you owe more answers and requests than there's incense for.
import /site/src/rules/courtesy { Gift, Offer, Trouble }
import /site/src/rules/game { Game, Move }
import /site/src/rules/nights { Night }
import /site/src/rules/search { cheapest_win }
import /site/src/rules/temper { Temper }
import /site/src/rules/winning { is_winning }

const moves_but_leaving: List<Move> = [
  Move.listen,
  :refill,
  :bargain,
  :answer(:gracious),
  :answer(:blunt),
]
  + [Move.offer(:bow), :offer(:compliment), :offer(:question), :offer(:apology)]
  + Gift.all.map(gift => Move.offer(:gift(gift)))
  + Trouble.all.map(trouble => Move.offer(:request(trouble)))

// Games that agree in all of this go on alike.
data Position {
  pile: List<Offer>,
  you_owe: Size,
  burned: Size,
  temper: Temper,
  basket: List<Gift>,
  mended: List<Trouble>,
  is_replying: Bool,
}

// The fewest marks that any win from here burns, or none if there's no win.
fn fewest_marks(game: Game, edit known: Map<Position, Size?>) -> Size? {
  position = Position {
    pile: game.ledger.pile(:kappa).map(id => game.ledger.offer_at(id)),
    you_owe: game.ledger.pile(:you).size,
    burned: game.burned,
    temper: game.temper,
    basket: game.basket,
    mended: game.mended,
    is_replying: game.is_replying,
  }

  if known.get(position) is some(marks) { return marks }

  var costs: List<Size> = if is_winning(game) { [game.burned] } else { [] }
  to_request =
    game.troubles().count(it => not game.mended.has(it) and not game.is_request_waiting(it))
  if position.you_owe + to_request <= game.incense_left() {
    for move in moves_but_leaving.filter(move => game.allows(move)) {
      var next = copy game
      _ = next.play(move)
      if fewest_marks(next, edit known) is some(marks) { costs.push(marks) }
    }
  }

  fewest: Size? = costs.min()
  check_search(game, fewest)
  known[position] = fewest
  fewest
}

fn check_search(take game: Game, fewest: Size?) {
  found = cheapest_win(game)
  if found?.marks != fewest { panic("the search is wrong about the cheapest win") }
  win = found else return
  for move in win.moves {
    if not game.play(move) { panic("the search names a move that isn't allowed") }
  }

  if not (game.is_over and is_winning(game) and game.burned == win.marks) {
    panic("the search's moves don't win in the marks that it said")
  }
}

fn main() {
  for night in Night.all {
    var known = Map<Position, Size?>()
    if fewest_marks(Game.in_spring(night), edit known) != night.par { panic("the par is wrong") }
    Console.print("Night {night.number()}: right at all {known.size} positions")
  }
}
