import json
import random
import ./game { Game }
import ./salvage { is_damaged, read_save }
import ./search { cheapest_win }
import ./stories { all_moves, whole_night, whole_story }

test "a redo returns to the game as it was when the evening began" (seed: u32, stray: Move) {
  var moves = List<Move>(), game = Game(), at_dusk = Game()
  for move in whole_story(seed) {
    start = game.ledger.events.size
    expect game.play(move)
    moves.push(move)
    if not game.allows(stray) { moves.push(stray) }
    if game.occasion != at_dusk.occasion { at_dusk = copy game }

    var saved = Saved { moves }
    expect saved.place().landmarks().events_before_latest == start
    saved.retry_story(Place { moves }, :evening)
    expect replay(saved.moves) == at_dusk
  }
}

test "a story saves each move, and its ending once" (seed: u32) {
  story = whole_story(seed)
  ending = replay(story).ending() else panic("the story isn't over")
  var saved = Saved()
  for _ in 0..2 {
    saved.retry_story(Place { moves: story }, :story)
    for at, move in story { expect saved.play(Place { moves: story[..at] }, move) }
    expect saved.moves == story and saved.endings == [ending]
  }
}

test "a move isn't saved if it's refused, or was chosen in another story of the same length" {
  var saved = Saved { moves: [:offer(:bow)] }
  expect not saved.play(Place { moves: [:offer(:bow)] }, :refill)
  expect not saved.play(Place { moves: [:offer(:question)] }, :listen)
  expect saved.play(Place { moves: [:offer(:bow)] }, :listen)
}

const bow = Move.offer(:bow)

test "a night and the story each keep their own moves" (night: Night, seed: u32) {
  story = whole_story(seed)[..3]
  lit = Night.all.map(won => Prize { night: won, lantern: :paper })
  var saved = Saved { moves: story, endings: [:oath], spring: Spring(lanterns: lit) }
  saved.start_night(none, night)
  moves = whole_night(night, seed)
  for at, move in moves {
    saved.set_night_aside(true)
    expect saved.place() == Place { moves: story }
    saved.set_night_aside(false)
    expect saved.play(Place { night, moves: moves[..at] }, move)
    expect read_save(json.encode(saved)) == saved and not is_damaged(json.encode(saved))
  }

  expect saved.moves == story and saved.endings_seen() == [:oath]
}

test "a choice is dropped if it was made in the story, another night or an earlier moment" {
  var saved = Saved { moves: [bow] }
  saved.start_night(none, :warm_word)
  expect saved.play(saved.place(), bow)
  before = copy saved
  seen = each(
    Place { moves: [bow] },
    Place { night: :passing_bow, moves: [bow] },
    Place { night: :warm_word, moves: [] },
  )
  expect not saved.play(seen, bow) and not saved.ask_grandmother(seen)
  expect not saved.take_back(seen)
  saved.start_night(seen, :spill)
  saved.start_night(none, :spill)
  saved.retry_story(seen, :story)
  expect saved == before
}

// A save with these moves in the story, or else on `night`, with a bow in the story.
fn saved_at(night: Night?, moves: [Move]) -> Saved {
  chosen = night else return Saved { moves }
  attempt = Attempt { ..Attempt(chosen), moves }
  Saved { moves: [bow], endings: [:oath], spring: Spring(attempt: attempt) }
}

fn whole_game(night: Night?, seed: u32) -> List<Move> {
  if night is some(chosen) { whole_night(chosen, seed) } else { whole_story(seed) }
}

test "after any mix of moves and taking back, the game is as the remaining moves left it" (
  night: Night?,
  seed: u32,
) {
  var saved = saved_at(night, []), rng = random.new(seed)
  var game = saved.place().game(), earlier = List<Game>()
  for _ in 0..60 {
    choices = all_moves.filter(move => game.allows(move))
    if choices.is_empty() or rng.below(3) == 0 {
      expect saved.take_back(saved.place()) == not earlier.is_empty()
      if earlier.pop() is some(before) { game = before }
    } else {
      move = choices[rng.below(choices.size)]
      earlier.push(game)
      expect game.play(move) and saved.play(saved.place(), move)
    }

    saved = read_save(json.encode(saved)) else panic("this isn't a save")
    expect saved.place().game() == game and saved.place().moves.size == earlier.size
  }

  expect night is none or saved.moves == [bow]
}

test "each press undoes one move, from the end to the opening, whatever else the save holds" (
  night: Night?,
  seed: u32,
  stray: Move,
) {
  var moves = List<Move>(), game = replay([], night: night), earlier = List<Game>()
  if not game.allows(stray) { moves.push(stray) }
  for move in whole_game(night, seed) {
    earlier.push(game)
    expect game.play(move)
    moves.push(move)
    if not game.allows(stray) { moves.push(stray) }
  }

  var saved = saved_at(night, moves)
  (endings, prizes) = (saved.endings_seen(), saved.prizes())
  for before in earlier.reversed() {
    expect saved.take_back(saved.place()) and saved.place().game() == before
  }

  expect not saved.take_back(saved.place())
  expect saved.endings_seen() == endings and saved.prizes() == prizes
}

test "marks that are taken back don't cost gold, though asking does" {
  (night, asks) = (each(Night.warm_word, :spill), each(true, false))
  var saved = saved_at(night, [])
  expect saved.play(saved.place(), bow)
  if asks { expect saved.ask_grandmother(saved.place()) }
  expect saved.take_back(saved.place())
  way = cheapest_win(saved.place().game()) else panic("the night can't be won")
  for move in way.moves { expect saved.play(saved.place(), move) }

  expect saved.take_back(saved.place()) and not saved.place().game().is_over
  expect saved.prizes() == [Prize { night, lantern: if asks { :paper } else { :gold } }]
}
