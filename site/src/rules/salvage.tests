test "a save reads back as it was written" (moves: List<Move>, endings: List<Ending>) {
  saved = Saved(moves: moves, endings: endings)
  expect read_save(json.encode(saved)) == saved and not is_damaged(json.encode(saved))
}

// None of these is a move, an ending or a list of them.
table Junk | text: Str {
  word     | `"dance"`
  offer    | `{"offer":{"gift":"melon"}}`
  number   | "1e999"
  null     | "null"
  nested   | `[["listen"]]`
  repeated | `{"offer":"bow","offer":"bow"}`
  torn     | `"\ud83d"`
}

// A list in JSON, with junk between its two parts.
fn spoiled<T: Json>(before: [T], junk: Junk, after: [T]) -> Text {
  items =
    before.map(item => json.encode(item)) + [Text(junk.text)] + after.map(item => json.encode(item))
  "[{items.join(",")}]"
}

fn save_text(moves: Str, endings: Str) -> Text { "\{\"moves\":{moves},\"endings\":{endings}}" }

test "junk in a save costs the moves after it, and no ending" (
  moves: List<Move>,
  later_moves: List<Move>,
  endings: List<Ending>,
  later_endings: List<Ending>,
  junk: Junk,
) {
  bad_moves = spoiled(moves, junk, later_moves)
  bad_endings = spoiled(endings, junk, later_endings)
  kept = Saved(moves: moves, endings: endings + later_endings)
  for (text, expected) in [
    (save_text(bad_moves, bad_endings), kept),
    (save_text(bad_moves, json.encode(kept.endings)), kept),
    (save_text(json.encode(moves), bad_endings), kept),
    (save_text(junk.text, json.encode(endings)), Saved(endings: endings)),
    (save_text(json.encode(moves), junk.text), Saved(moves: moves)),
  ] {
    expect read_save(text) == expected and is_damaged(text)
  }
}

test "text that isn't a save leaves nothing to carry on from, and counts as damage" {
  text = each("gourd", "", "null", `["listen"]`, `{"gourd":1}`, `{"moves":["go_home","lis`)
  expect (read_save(text) else Saved()) == Saved() and is_damaged(text)
}

fn spring_save(attempt: Str, lanterns: Str) -> Text {
  story = `"moves":[{"offer":"bow"}],"endings":["oath"]`
  "\{{story},\"spring\":\{\"attempt\":{attempt},\"lanterns\":{lanterns}}}"
}

// Whatever has become of spring, the story is read as it was.
fn read_spring_save(attempt: Str, lanterns: Str) -> Saved {
  saved = read_save(spring_save(attempt, lanterns)) else panic("this isn't a save")
  expect saved.moves == [:offer(:bow)] and saved.endings == [:oath]
  saved
}

fn attempt_text(night: Str = `"spill"`, moves: Str = "[]", has_asked: Str = "false") -> Text {
  "\{\"night\":{night},\"moves\":{moves},\"has_asked\":{has_asked},\"is_set_aside\":false}"
}

test "junk in spring costs the moves after it, and no lantern" (
  moves: List<Move>,
  later_moves: List<Move>,
  lit: List<Prize>,
  later_lit: List<Prize>,
  junk: Junk,
) {
  fresh = Attempt(:spill)
  all_lit = json.encode(lit + later_lit)
  cases: List<(Text, Text, Attempt?)> = [
    (attempt_text(), spoiled(lit, junk, later_lit), fresh),
    (attempt_text(moves: spoiled(moves, junk, later_moves)), all_lit, Attempt { ..fresh, moves }),
    (attempt_text(has_asked: junk.text), all_lit, Attempt { ..fresh, has_asked_grandmother: true }),
    (attempt_text(night: junk.text), all_lit, none),
    ("[]", all_lit, none),
  ]
  for (attempt, lanterns, expected) in cases {
    saved = read_spring_save(attempt, lanterns)
    expect saved.attempt() == expected and saved.spring?.lanterns == lit + later_lit
    expect is_damaged(spring_save(attempt, lanterns))
  }
}
