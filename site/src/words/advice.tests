import ../rules/game { Move, replay }
import ../rules/stories { last_night, offers }

test "the advice leads you through the first evening" {
  var game = Game()
  lessons: List<(Text, Move)> = [
    ("ask about the blocked sluice", :offer(:request(:sluice))),
    ("Warm it up", :offer(:gift(:cucumber))),
    ("listen", :listen),
    ("listen", :listen),
    ("Answer", :answer(:gracious)),
    ("Answer", :answer(:gracious)),
    ("Answer", :answer(:gracious)),
    ("when to leave", :go_home),
  ]

  for (hint, move) in lessons {
    expect advice(game).contains(hint)
    expect game.play(move)
  }
}

test "an apology is advised only until there's one on the pile" {
  rude: List<Move> = [:answer(:blunt), :offer(:request(:sluice))]
  expect advice(replay(rude)).contains("apology")
  expect not advice(replay(rude + [:offer(:apology)])).contains("apology")
}

test "she advises leaving if the last replies would cost the friendship" {
  expect advice(replay(last_night + offers(9, :apology)))
    == "Listening on would cost the friendship. Leave now."
}

test "she says so if they would also mend a trouble" {
  expect advice(replay(last_night + offers(1, :request(:arm)) + offers(8, :apology)))
    == "Listening on would mend a trouble, but cost the friendship. Leave now."
}

test "she lets it finish if you'd still part friends" {
  expect advice(replay(last_night + offers(9, :compliment)))
    == "Let it finish. Listening costs no incense."
}
