import ../rules/game { Move, replay }

test "whatever is played, every event can be told" (moves: List<Move>) {
  ledger = replay(moves).ledger
  for at in 0..ledger.events.size {
    expect lines(ledger, at).all(line => not (line.deed + line.speech).is_empty())
  }
}

test "a memory names the evening that it comes from" {
  ledger = replay([:go_home, :answer(:gracious), :go_home]).ledger
  expect ledger.pile(:you).map(id => memory(ledger, id)) == [
    "On the first evening, I wished you good evening.",
    "On the third evening, I offered you my hand.",
  ]
}
