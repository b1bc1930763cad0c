import ./stories { whole_story }

test "a redo returns to the game as it was when the evening began" (seed: u32, stray: Move) {
  var moves = List<Move>(), game = Game(), at_dusk = Game()
  for move in whole_story(seed) {
    start = game.ledger.events.size
    expect game.play(move)
    moves.push(move)
    if not game.allows(stray) { moves.push(stray) }
    if game.occasion != at_dusk.occasion { at_dusk = copy game }

    var saved = Saved { moves }
    expect saved.fresh_from() == start
    saved.take_back(moves, :evening)
    expect replay(saved.moves) == at_dusk
  }
}

test "a story saves each move, and its ending once" (seed: u32) {
  story = whole_story(seed)
  ending = replay(story).ending() else panic("the story isn't over")
  var saved = Saved()
  for _ in 0..2 {
    saved.take_back(story, :story)
    for at, move in story { expect saved.play_after(story[..at], move) }
    expect saved.moves == story and saved.endings == [ending]
  }
}

test "a move isn't saved if it's refused, or was chosen in another story of the same length" {
  var saved = Saved { moves: [:offer(:bow)] }
  expect not saved.play_after([:offer(:bow)], :refill)
  expect not saved.play_after([:offer(:question)], :listen)
  expect saved.play_after([:offer(:bow)], :listen)
}

test "a save reads back as it was written" (moves: List<Move>, endings: List<Ending>) {
  saved = Saved { moves, endings }
  expect read_save(json.encode(saved)) == saved and not is_damaged(json.encode(saved))
}

// None of these is a move, an ending or a list of them.
table Junk | text: Str {
  word     | `"dance"`
  offer    | `{"offer":{"gift":"melon"}}`
  number   | "1e999"
  null     | "null"
  nested   | `[["listen"]]`
  repeated | `{"offer":"bow","offer":"bow"}`
  torn     | `"\ud83d"`
}

// A list in JSON, with junk between its two parts.
fn spoiled<T: Json>(before: [T], junk: Junk, after: [T]) -> Text {
  items =
    before.map(item => json.encode(item)) + [Text(junk.text)] + after.map(item => json.encode(item))
  "[{items.join(",")}]"
}

fn save_text(moves: Str, endings: Str) -> Text { "\{\"moves\":{moves},\"endings\":{endings}}" }

test "junk in a save costs the moves after it, and no ending" (
  moves: List<Move>,
  later_moves: List<Move>,
  endings: List<Ending>,
  later_endings: List<Ending>,
  junk: Junk,
) {
  bad_moves = spoiled(moves, junk, later_moves)
  bad_endings = spoiled(endings, junk, later_endings)
  kept = Saved { moves, endings: endings + later_endings }
  for (text, expected) in [
    (save_text(bad_moves, bad_endings), kept),
    (save_text(bad_moves, json.encode(kept.endings)), kept),
    (save_text(json.encode(moves), bad_endings), kept),
    (save_text(junk.text, json.encode(endings)), Saved { endings }),
    (save_text(json.encode(moves), junk.text), Saved { moves }),
  ] {
    expect read_save(text) == expected and is_damaged(text)
  }
}

test "text that isn't a save leaves nothing to carry on from, and counts as damage" {
  text = each("gourd", "", "null", `["listen"]`, `{"gourd":1}`, `{"moves":["go_home","lis`)
  expect (read_save(text) else Saved()) == Saved() and is_damaged(text)
}
