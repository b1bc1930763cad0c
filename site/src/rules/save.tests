import random
import ./game { Game }
import ./search { cheapest_win }
import ./stories { all_moves, whole_night, whole_story }

test "a redo returns to the game as it was when the evening began" (seed: u32, stray: Move) {
  var moves = List<Move>(), game = Game(), at_dusk = Game()
  for move in whole_story(seed) {
    start = game.ledger.events.size
    expect game.play(move)
    moves.push(move)
    if not game.allows(stray) { moves.push(stray) }
    if game.occasion != at_dusk.occasion { at_dusk = copy game }

    var saved = Saved { moves }
    expect saved.place().landmarks().events_before_latest == start
    saved.retry_story(Place { moves }, :evening)
    expect replay(saved.moves) == at_dusk
  }
}

test "a story saves each move, and its ending once" (seed: u32) {
  story = whole_story(seed)
  ending = replay(story).ending() else panic("the story isn't over")
  var saved = Saved()
  for _ in 0..2 {
    saved.retry_story(Place { moves: story }, :story)
    for at, move in story { expect saved.play(Place { moves: story[..at] }, move) }
    expect saved.moves == story and saved.endings == [ending]
  }
}

test "a move isn't saved if it's refused, or was chosen in another story of the same length" {
  var saved = Saved { moves: [:offer(:bow)] }
  expect not saved.play(Place { moves: [:offer(:bow)] }, :refill)
  expect not saved.play(Place { moves: [:offer(:question)] }, :listen)
  expect saved.play(Place { moves: [:offer(:bow)] }, :listen)
}

test "a save reads back as it was written" (moves: List<Move>, endings: List<Ending>) {
  saved = Saved { moves, endings }
  expect read_save(json.encode(saved)) == saved and not is_damaged(json.encode(saved))
}

// None of these is a move, an ending or a list of them.
table Junk | text: Str {
  word     | `"dance"`
  offer    | `{"offer":{"gift":"melon"}}`
  number   | "1e999"
  null     | "null"
  nested   | `[["listen"]]`
  repeated | `{"offer":"bow","offer":"bow"}`
  torn     | `"\ud83d"`
}

// A list in JSON, with junk between its two parts.
fn spoiled<T: Json>(before: [T], junk: Junk, after: [T]) -> Text {
  items =
    before.map(item => json.encode(item)) + [Text(junk.text)] + after.map(item => json.encode(item))
  "[{items.join(",")}]"
}

fn save_text(moves: Str, endings: Str) -> Text { "\{\"moves\":{moves},\"endings\":{endings}}" }

test "junk in a save costs the moves after it, and no ending" (
  moves: List<Move>,
  later_moves: List<Move>,
  endings: List<Ending>,
  later_endings: List<Ending>,
  junk: Junk,
) {
  bad_moves = spoiled(moves, junk, later_moves)
  bad_endings = spoiled(endings, junk, later_endings)
  kept = Saved { moves, endings: endings + later_endings }
  for (text, expected) in [
    (save_text(bad_moves, bad_endings), kept),
    (save_text(bad_moves, json.encode(kept.endings)), kept),
    (save_text(json.encode(moves), bad_endings), kept),
    (save_text(junk.text, json.encode(endings)), Saved { endings }),
    (save_text(json.encode(moves), junk.text), Saved { moves }),
  ] {
    expect read_save(text) == expected and is_damaged(text)
  }
}

test "text that isn't a save leaves nothing to carry on from, and counts as damage" {
  text = each("gourd", "", "null", `["listen"]`, `{"gourd":1}`, `{"moves":["go_home","lis`)
  expect (read_save(text) else Saved()) == Saved() and is_damaged(text)
}

const bow = Move.offer(:bow)

test "a night and the story each keep their own moves" (night: Night, seed: u32) {
  story = whole_story(seed)[..3]
  lit = json.encode(Night.all.map(won => Prize { night: won, lantern: :paper }))
  var saved = Saved { ..read_spring_save("null", lit), moves: story }
  saved.start_night(none, night)
  moves = whole_night(night, seed)
  for at, move in moves {
    saved.set_night_aside(true)
    expect saved.place() == Place { moves: story }
    saved.set_night_aside(false)
    expect saved.play(Place { night, moves: moves[..at] }, move)
    expect read_save(json.encode(saved)) == saved and not is_damaged(json.encode(saved))
  }

  expect saved.moves == story and saved.endings_seen() == [:oath]
}

test "a choice is dropped if it was made in the story, another night or an earlier moment" {
  var saved = Saved { moves: [bow] }
  saved.start_night(none, :warm_word)
  expect saved.play(saved.place(), bow)
  before = copy saved
  seen = each(
    Place { moves: [bow] },
    Place { night: :passing_bow, moves: [bow] },
    Place { night: :warm_word, moves: [] },
  )
  expect not saved.play(seen, bow) and not saved.ask_grandmother(seen)
  expect not saved.take_back(seen)
  saved.start_night(seen, :spill)
  saved.start_night(none, :spill)
  saved.retry_story(seen, :story)
  expect saved == before
}

// A save with the story showing, or else with `night` just begun and a bow in the story.
fn at_opening(night: Night?) -> Saved {
  chosen = night else return Saved()
  read_spring_save(attempt_text(night: json.encode(chosen)), "[]")
}

fn whole_game(night: Night?, seed: u32) -> List<Move> {
  if night is some(chosen) { whole_night(chosen, seed) } else { whole_story(seed) }
}

test "after any mix of moves and taking back, the game is as the remaining moves left it" (
  night: Night?,
  seed: u32,
) {
  var saved = at_opening(night), rng = random.new(seed)
  var game = saved.place().game(), earlier = List<Game>()
  for _ in 0..60 {
    choices = all_moves.filter(move => game.allows(move))
    if choices.is_empty() or rng.below(3) == 0 {
      expect saved.take_back(saved.place()) == not earlier.is_empty()
      if earlier.pop() is some(before) { game = before }
    } else {
      move = choices[rng.below(choices.size)]
      earlier.push(game)
      expect game.play(move) and saved.play(saved.place(), move)
    }

    saved = read_save(json.encode(saved)) else panic("this isn't a save")
    expect saved.place().game() == game and saved.place().moves.size == earlier.size
  }

  expect night is none or saved.moves == [bow]
}

test "each press undoes one move, from the end to the opening, whatever else the save holds" (
  night: Night?,
  seed: u32,
  stray: Move,
) {
  var moves = List<Move>(), game = replay([], night: night), earlier = List<Game>()
  if not game.allows(stray) { moves.push(stray) }
  for move in whole_game(night, seed) {
    earlier.push(game)
    expect game.play(move)
    moves.push(move)
    if not game.allows(stray) { moves.push(stray) }
  }

  var saved = if night is some(chosen) {
    read_spring_save(attempt_text(night: json.encode(chosen), moves: json.encode(moves)), "[]")
  } else {
    Saved { moves }
  }

  (endings, prizes) = (saved.endings_seen(), saved.prizes())
  for before in earlier.reversed() {
    expect saved.take_back(saved.place()) and saved.place().game() == before
  }

  expect not saved.take_back(saved.place())
  expect saved.endings_seen() == endings and saved.prizes() == prizes
}

test "marks that are taken back don't cost gold, though asking does" {
  (night, asks) = (each(Night.warm_word, :spill), each(true, false))
  var saved = at_opening(night)
  expect saved.play(saved.place(), bow)
  if asks { expect saved.ask_grandmother(saved.place()) }
  expect saved.take_back(saved.place())
  way = cheapest_win(saved.place().game()) else panic("the night can't be won")
  for move in way.moves { expect saved.play(saved.place(), move) }

  expect saved.take_back(saved.place()) and not saved.place().game().is_over
  expect saved.prizes() == [Prize { night, lantern: if asks { :paper } else { :gold } }]
}

fn spring_save(attempt: Str, lanterns: Str) -> Text {
  story = `"moves":[{"offer":"bow"}],"endings":["oath"]`
  "\{{story},\"spring\":\{\"attempt\":{attempt},\"lanterns\":{lanterns}}}"
}

// Whatever has become of spring, the story is read as it was.
fn read_spring_save(attempt: Str, lanterns: Str) -> Saved {
  saved = read_save(spring_save(attempt, lanterns)) else panic("this isn't a save")
  expect saved.moves == [bow] and saved.endings == [:oath]
  saved
}

fn attempt_text(night: Str = `"spill"`, moves: Str = "[]", has_asked: Str = "false") -> Text {
  "\{\"night\":{night},\"moves\":{moves},\"has_asked\":{has_asked},\"is_set_aside\":false}"
}

test "junk in spring costs the moves after it, and no lantern" (
  moves: List<Move>,
  later_moves: List<Move>,
  lit: List<Prize>,
  later_lit: List<Prize>,
  junk: Junk,
) {
  fresh = Attempt(:spill)
  all_lit = json.encode(lit + later_lit)
  cases: List<(Text, Text, Attempt?)> = [
    (attempt_text(), spoiled(lit, junk, later_lit), fresh),
    (attempt_text(moves: spoiled(moves, junk, later_moves)), all_lit, Attempt { ..fresh, moves }),
    (attempt_text(has_asked: junk.text), all_lit, Attempt { ..fresh, has_asked_grandmother: true }),
    (attempt_text(night: junk.text), all_lit, none),
    ("[]", all_lit, none),
  ]
  for (attempt, lanterns, expected) in cases {
    saved = read_spring_save(attempt, lanterns)
    expect saved.attempt() == expected and saved.spring?.lanterns == lit + later_lit
    expect is_damaged(spring_save(attempt, lanterns))
  }
}
