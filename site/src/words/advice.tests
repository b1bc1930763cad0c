import ../rules/game { Move, replay }
import ../rules/stories { hearing_out, last_night, late_pile, moments, offers }

test "the advice leads you through the first evening" {
  var game = Game()
  lessons: List<(Text, Move)> = [
    ("ask about the blocked sluice", :offer(:request(:sluice))),
    ("Warm it up", :offer(:gift(:cucumber))),
    ("listen", :listen),
    ("listen", :listen),
    ("Answer", :answer(:gracious)),
    ("Answer", :answer(:gracious)),
    ("Answer", :answer(:gracious)),
    ("when to leave", :go_home),
  ]

  for (hint, move) in lessons {
    expect advice(game).contains(hint)
    expect game.play(move)
  }
}

test "an apology is advised only until there's one on the pile" {
  rude: List<Move> = [:answer(:blunt), :offer(:request(:sluice))]
  expect advice(replay(rude)).contains("apology")
  expect not advice(replay(rude + [:offer(:apology)])).contains("apology")
}

test "she advises leaving if the last replies would cost the friendship" {
  expect advice(replay(last_night + offers(9, :apology)))
    == "Listening on would cost the friendship. Leave now."
}

test "she says so if they would also mend a trouble" {
  expect advice(replay(last_night + offers(1, :request(:arm)) + offers(8, :apology)))
    == "Listening on would mend a trouble, but cost the friendship. Leave now."
}

test "she lets it finish if you'd still part friends" {
  expect advice(replay(last_night + offers(9, :compliment)))
    == "Let it finish. Listening costs no incense."
}

data Stakes { costs_friendship: Bool, mends: Bool, spills: Bool }

// Plays the story both ways from here: leaving at once, and hearing the pile first.
fn stakes(moves: [Move]) -> Stakes {
  hearing = hearing_out(replay(moves))
  left = replay(moves + [:go_home])
  stayed = replay(moves + hearing + [:go_home])
  Stakes {
    costs_friendship: left.ending()?.is_friendship == true
      and stayed.ending()?.is_friendship == false,
    mends: stayed.mended != left.mended,
    spills: hearing.has(:refill),
  }
}

test "she warns, and says no more, just when only listening is left and it would cost a friend" (
  seed: u32,
) {
  for moves in moments(seed) {
    game = replay(moves)
    said = advice(game)
    if game.incense_left() == 0 and stakes(moves).costs_friendship {
      gain = if stakes(moves).mends { "mend a trouble, but " } else { "" }
      expect said == "Listening on would {gain}cost the friendship. Leave now."
    } else {
      expect not said.contains("friendship")
    }
  }
}

test "the late piles often cost a friendship, with and without a mending or a spill" {
  costly = List
    .filled_by(300, seed => stakes(late_pile(u32(seed))[..last_night.size + 9]))
    .filter(it => it.costs_friendship)
  for mends in [true, false] {
    for spills in [true, false] {
      expect costly.has(Stakes { costs_friendship: true, mends, spills })
    }
  }
}
