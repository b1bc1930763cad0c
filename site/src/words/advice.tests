import ../rules/game { Move }

test "the advice leads you through the first evening" {
  var game = Game()
  lessons: List<(Text, Move)> = [
    ("ask about the blocked sluice", :offer(:request(:sluice))),
    ("Warm it up", :offer(:gift(:cucumber))),
    ("listen", :listen),
    ("listen", :listen),
    ("Answer", :answer(:gracious)),
    ("Answer", :answer(:gracious)),
    ("Answer", :answer(:gracious)),
    ("when to leave", :go_home),
  ]

  for (hint, move) in lessons {
    expect advice(game).contains(hint)
    expect game.play(move)
  }
}
