import ./stories { whole_story }

test "a redo returns to the game as it was when the evening began" (seed: u32, stray: Move) {
  var moves = List<Move>(), game = Game(), at_dusk = Game()
  for move in whole_story(seed) {
    start = game.ledger.events.size
    expect game.play(move)
    moves.push(move)
    if not game.allows(stray) { moves.push(stray) }
    if game.evening != at_dusk.evening { at_dusk = copy game }

    var saved = Saved { moves }
    expect saved.fresh_from() == start
    saved.take_back(moves, :evening)
    expect replay(saved.moves) == at_dusk
  }
}

test "a story saves each move, and its ending once" (seed: u32) {
  story = whole_story(seed)
  ending = replay(story).ending() else panic("the story isn't over")
  var saved = Saved()
  for _ in 0..2 {
    saved.take_back(story, :story)
    for at, move in story { expect saved.play_after(story[..at], move) }
    expect saved.moves == story and saved.endings == [ending]
  }
}

test "a move isn't saved if it's refused, or was chosen in another story of the same length" {
  var saved = Saved { moves: [:offer(:bow)] }
  expect not saved.play_after([:offer(:bow)], :refill)
  expect not saved.play_after([:offer(:question)], :listen)
  expect saved.play_after([:offer(:bow)], :listen)
}
