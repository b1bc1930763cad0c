import ../rules/advice { advice }
import ../rules/courtesy { Offer }
import ../rules/game { Game, Move, replay }
import ../rules/stories { last_evening, listens, offers }

fn said_at(game: Game) -> Text { saying(advice(game)) }

test "the advice leads you through the first evening" {
  var game = Game()
  lessons: List<(Text, Move)> = [
    ("ask about the blocked sluice", :offer(:request(:sluice))),
    ("Warm it up", :offer(:gift(:cucumber))),
    ("listen", :listen),
    ("listen", :listen),
    ("Answer", :answer(:gracious)),
    ("Answer", :answer(:gracious)),
    ("Answer", :answer(:gracious)),
    ("when to leave", :go_home),
  ]

  for (hint, move) in lessons {
    expect said_at(game).contains(hint)
    expect game.play(move)
  }
}

test "an apology is advised only until there's one on the pile" {
  rude: List<Move> = [:answer(:blunt), :offer(:request(:sluice))]
  expect said_at(replay(rude)).contains("apology")
  expect not said_at(replay(rude + [:offer(:apology)])).contains("apology")
}

test "she advises leaving if the last replies would cost the friendship" {
  expect said_at(replay(last_evening + offers(9, :apology)))
    == "Listening on would cost the friendship. Leave now."
}

test "she says so if they would also mend a trouble" {
  expect said_at(replay(last_evening + offers(1, :request(:arm)) + offers(8, :apology)))
    == "Listening on would mend a trouble, but cost the friendship. Leave now."
}

test "she lets it finish if you'd still part friends" {
  expect said_at(replay(last_evening + offers(9, :compliment)))
    == "Let it finish. Listening costs no incense."
}

test "with a mark left, she warns of a pile that would mend a trouble but leave you deep in debt" {
  said: List<Offer> = [
    :request(:catfish), :request(:sluice), :question, :compliment,
    :gift(:cucumber), :gift(:cucumber), :question, :question,
  ]
  game = replay(last_evening + said.map(offer => Move.offer(offer)))
  expect game.incense_left() == 1 and game.temper.liking == 6 and game.parting().you_owe == 1
  expect said_at(game) == "Listening on would mend a trouble, but risk the friendship."
}

test "she still urges you to listen if there's incense to answer for what that brings" {
  said = offers(1, :request(:sluice)) + offers(2, :question) + offers(1, :gift(:cucumber))
  expect said_at(replay(last_evening + said)) == "That pile is just right. Now hush, and listen."
}

test "she counts down to a point that has both the trouble mended and the friendship" {
  moves = last_evening + offers(7, :apology) + offers(1, :request(:sluice)) + offers(1, :compliment)
  expect [0, 1, 2].map(times => said_at(replay(moves + listens(times)))) == [
    "Listen twice, and stop there.",
    "Listen once, and stop there.",
    "Listening on would cost the friendship. Leave now.",
  ]
  left = replay(moves + listens(2) + [:go_home])
  expect left.ending() == :endless_bow and left.mended == [:sluice]
}

test "she names that point while there's still incense" {
  said: List<Offer> = [:gift(:sake), :request(:catfish), :request(:arm), :bow, :bow, :gift(:gourd)]
  moves = last_evening + said.map(offer => Move.offer(offer))
  expect replay(moves).incense_left() == 3
  expect said_at(replay(moves)) == "Listen six times, and stop there."
  expect replay(moves + listens(6)).mended == [:catfish]
}

test "her counts are in words up to nine" {
  numbers = ["three", "four", "five", "six", "seven", "eight", "nine", "10", "11"]
  for at, number in numbers { expect how_often(at + 3) == "{number} times" }
}

test "a stop has its count and any refilling, and a warning has what the pile would mend" {
  for times in 1..=11 {
    expect saying(:stop_partway(times, false)) == "Listen {how_often(times)}, and stop there."
    expect saying(:stop_partway(times, true))
      == "Listen {how_often(times)}, refilling at any spill, and stop there."
  }

  expect saying(:beware_of_listening(false)) == "Listening on would risk the friendship."
  expect saying(:beware_of_listening(true))
    == "Listening on would mend a trouble, but risk the friendship."
}

// The claims are about the kind of advice, so words that belong to another kind would escape them.
test "she speaks of listening, leaving and the friendship just in the advice that's about them" (
  given: Advice,
) {
  words = saying(given).lower_ascii()
  expect (words.contains("listen") or words.contains("hear"))
    == (given is not :hint(_) | :take_your_leave)
  expect (words.contains("leave now") or words.contains("to leave"))
    == (given is :leave_to_keep_friendship(_) | :take_your_leave)
  expect words.contains("friendship")
    == (given is :leave_to_keep_friendship(_) | :beware_of_listening(_))
}
