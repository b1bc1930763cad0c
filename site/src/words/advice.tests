import ../rules/courtesy { Offer }
import ../rules/game { Move, replay }
import ../rules/stories { hearing_out, last_night, late_pile, listens, moments, offers }

test "the advice leads you through the first evening" {
  var game = Game()
  lessons: List<(Text, Move)> = [
    ("ask about the blocked sluice", :offer(:request(:sluice))),
    ("Warm it up", :offer(:gift(:cucumber))),
    ("listen", :listen),
    ("listen", :listen),
    ("Answer", :answer(:gracious)),
    ("Answer", :answer(:gracious)),
    ("Answer", :answer(:gracious)),
    ("when to leave", :go_home),
  ]

  for (hint, move) in lessons {
    expect advice(game).contains(hint)
    expect game.play(move)
  }
}

test "an apology is advised only until there's one on the pile" {
  rude: List<Move> = [:answer(:blunt), :offer(:request(:sluice))]
  expect advice(replay(rude)).contains("apology")
  expect not advice(replay(rude + [:offer(:apology)])).contains("apology")
}

test "she advises leaving if the last replies would cost the friendship" {
  expect advice(replay(last_night + offers(9, :apology)))
    == "Listening on would cost the friendship. Leave now."
}

test "she says so if they would also mend a trouble" {
  expect advice(replay(last_night + offers(1, :request(:arm)) + offers(8, :apology)))
    == "Listening on would mend a trouble, but cost the friendship. Leave now."
}

test "she lets it finish if you'd still part friends" {
  expect advice(replay(last_night + offers(9, :compliment)))
    == "Let it finish. Listening costs no incense."
}

test "with a mark left, she warns of a pile that would mend a trouble but leave you deep in debt" {
  said: List<Offer> = [
    :request(:catfish), :request(:sluice), :question, :compliment,
    :gift(:cucumber), :gift(:cucumber), :question, :question,
  ]
  game = replay(last_night + said.map(offer => Move.offer(offer)))
  expect game.incense_left() == 1 and game.temper.liking == 6 and game.parting().you_owe == 1
  expect advice(game) == "Listening on would mend a trouble, but risk the friendship."
}

test "she still urges you to listen if there's incense to answer for what that brings" {
  said = offers(1, :request(:sluice)) + offers(2, :question) + offers(1, :gift(:cucumber))
  expect advice(replay(last_night + said)) == "That pile is just right. Now hush, and listen."
}

test "she counts down to a point that has both the trouble mended and the friendship" {
  moves = last_night + offers(7, :apology) + offers(1, :request(:sluice)) + offers(1, :compliment)
  expect [0, 1, 2].map(times => advice(replay(moves + listens(times)))) == [
    "Listen twice, and stop there.",
    "Listen once, and stop there.",
    "Listening on would cost the friendship. Leave now.",
  ]
  left = replay(moves + listens(2) + [:go_home])
  expect left.ending() == :endless_bow and left.mended == [:sluice]
}

test "she names that point while there's still incense" {
  said: List<Offer> = [:gift(:sake), :request(:catfish), :request(:arm), :bow, :bow, :gift(:gourd)]
  moves = last_night + said.map(offer => Move.offer(offer))
  expect replay(moves).incense_left() == 3
  expect advice(replay(moves)) == "Listen six times, and stop there."
  expect replay(moves + listens(6)).mended == [:catfish]
}

data Stakes { costs_friendship: Bool, mends: Bool, spills: Bool }

// Plays the story both ways from here: leaving at once, and hearing the pile first.
fn stakes(moves: [Move]) -> Stakes {
  hearing = hearing_out(replay(moves))
  left = replay(moves + [:go_home])
  stayed = replay(moves + hearing + [:go_home])
  Stakes {
    costs_friendship: left.ending()?.is_friendship == true
      and stayed.ending()?.is_friendship == false,
    mends: stayed.mended != left.mended,
    spills: hearing.has(:refill),
  }
}

test "she warns, and says no more, just when only listening is left and it would cost a friend" (
  seed: u32,
) {
  for moves in moments(seed) {
    game = replay(moves)
    said = advice(game)
    if game.incense_left() == 0 and stakes(moves).costs_friendship {
      gain = if stakes(moves).mends { "mend a trouble, but " } else { "" }
      expect said == "Listening on would {gain}cost the friendship. Leave now."
    } else {
      expect not said.contains("friendship")
    }
  }
}

test "the late piles often cost a friendship, with and without a mending or a spill" {
  costly = List
    .filled_by(300, seed => stakes(late_pile(u32(seed))[..last_night.size + 9]))
    .filter(it => it.costs_friendship)
  for mends in [true, false] {
    for spills in [true, false] {
      expect costly.has(Stakes { costs_friendship: true, mends, spills })
    }
  }
}

// Plays on from here, answering graciously until the incense or the debts run out.
fn parts_friends(moves: [Move]) -> Bool {
  answers = List.filled(replay(moves).incense_left(), Move.answer(:gracious))
  replay(moves + answers + [:go_home]).ending()?.is_friendship == true
}

data Point { listens: Size, spills: Bool, mended: Size, is_safe: Bool }

// Every point from here to the bottom of the pile, including those at which the dish is dry.
fn points(moves: [Move]) -> List<Point> {
  hearing = hearing_out(replay(moves))
  List.filled_by(hearing.size + 1, count => Point {
    listens: hearing[..count].count(move => move == :listen),
    spills: hearing[..count].has(:refill),
    mended: replay(moves + hearing[..count]).mended.size,
    is_safe: parts_friends(moves + hearing[..count]),
  })
}

fn last_evening(seed: u32) -> List<List<Move>> {
  moments(seed).filter(moves => replay(moves).occasion == :story(:fourth))
}

// This goes by her words, so that it would notice a new way of saying either thing.
test "on the last evening, her advice never costs a safe friendship or a safe mending" (seed: u32) {
  for moves in last_evening(seed) {
    said = advice(replay(moves)).lower_ascii()
    way = points(moves)
    if way[0].is_safe and not way[way.size - 1].is_safe {
      speaks_of_listening = said.contains("listen") or said.contains("hear")
      expect not speaks_of_listening or said.contains("friendship") or said.contains("stop there")
    }

    if way.any(point => point.is_safe and point.mended > way[0].mended) {
      expect not said.contains("leave")
    }
  }
}
