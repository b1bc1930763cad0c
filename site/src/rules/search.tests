import ./game { replay }
import ./nights { Night }
import ./stories { all_moves, listens, night_moments }
import ./winning { is_winning, lantern_earned }

// Games that agree in all of this go on alike.
data Position {
  pile: List<Offer>,
  you_owe: Size,
  burned: Size,
  temper: Temper,
  basket: List<Gift>,
  mended: List<Trouble>,
  is_replying: Bool,
}

// The plain way: tries every move on the game itself, with no sketches or blanks.
fn can_win(game: Game, marks: Int, edit tried: Set<Position>) -> Bool {
  you_owe = game.ledger.pile(:you).size
  to_request =
    game.troubles().count(it => not game.mended.has(it) and not game.is_request_waiting(it))
  if game.burned + you_owe + to_request > marks { return false }
  if game.is_over { return is_winning(game) }

  position = Position {
    pile: game.ledger.pile(:kappa).map(id => game.ledger.offer_at(id)),
    you_owe,
    burned: game.burned,
    temper: game.temper,
    basket: game.basket,
    mended: game.mended,
    is_replying: game.is_replying,
  }

  if tried.has(position) { return false }
  tried.add(position)
  for move in all_moves {
    if not game.allows(move) { continue }
    var next = copy game
    _ = next.play(move)
    if can_win(next, marks, edit tried) { return true }
  }

  false
}

// The win that's found is real, and the plain way finds nothing cheaper, or nothing if it's none.
fn check_search(game: Game) {
  var too_few: Int = game.occasion.incense(), tried = Set<Position>()
  if cheapest_win(game) is some(win) {
    var played = copy game
    for move in win.moves { expect played.play(move) }
    expect played.is_over and is_winning(played) and played.burned == win.marks
    too_few = win.marks - 1
  }

  expect not can_win(game, too_few, edit tried)
}

test "every night can be won at its par, and never below it" {
  set_time_limit(120s)

  night = Night.all[each(0..12)]
  expect cheapest_win(Game.in_spring(night))?.marks == night.par
  check_search(Game.in_spring(night))
}

// With more incense left, the plain way is too slow to run each time.
test "the search agrees with trying every move, wherever a player strays" (
  night: Night,
  seed: u32,
) {
  set_time_limit(120s)

  for game in night_moments(night, seed) {
    if game.incense_left() <= 4 { check_search(game) }
  }
}

test "asking again before each move wins in the marks that were first named" {
  for night in Night.all {
    var game = Game.in_spring(night)
    while cheapest_win(game) is some(win) {
      expect win.marks == night.par and game.play(win.moves[0])
    }

    expect lantern_earned(game, false) == :gold
  }
}

test "going home is the whole of a win that's in hand, even with incense left" {
  moves = [Move.answer(:gracious), :offer(:request(:sluice)), :offer(:compliment)] + listens(2)
  expect cheapest_win(replay(moves, night: :warm_word)) == Win { moves: [:go_home], marks: 3 }
}

// She has a second to answer, and a browser gets through some 130,000 sketches in that time.
// There's most to search at the start of a night.
test "the search is small, after any first move" {
  set_time_limit(120s)

  night = Night.all[each(0..12)]
  for move in all_moves.filter(move => Game.in_spring(night).allows(move)) {
    var tried = Set<Sketch>()
    _ = search(sketch(replay([move], night: night)), night.incense, edit tried)
    expect tried.size < 30_000
  }
}
