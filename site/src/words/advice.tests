import ../rules/courtesy { Offer }
import ../rules/game { Game, Move, replay }
import ../rules/stories { hearing_out, last_evening, late_pile, listens, moments, offers }

test "the advice leads you through the first evening" {
  var game = Game()
  lessons: List<(Text, Move)> = [
    ("ask about the blocked sluice", :offer(:request(:sluice))),
    ("Warm it up", :offer(:gift(:cucumber))),
    ("listen", :listen),
    ("listen", :listen),
    ("Answer", :answer(:gracious)),
    ("Answer", :answer(:gracious)),
    ("Answer", :answer(:gracious)),
    ("when to leave", :go_home),
  ]

  for (hint, move) in lessons {
    expect advice(game).contains(hint)
    expect game.play(move)
  }
}

test "an apology is advised only until there's one on the pile" {
  rude: List<Move> = [:answer(:blunt), :offer(:request(:sluice))]
  expect advice(replay(rude)).contains("apology")
  expect not advice(replay(rude + [:offer(:apology)])).contains("apology")
}

test "she advises leaving if the last replies would cost the friendship" {
  expect advice(replay(last_evening + offers(9, :apology)))
    == "Listening on would cost the friendship. Leave now."
}

test "she says so if they would also mend a trouble" {
  expect advice(replay(last_evening + offers(1, :request(:arm)) + offers(8, :apology)))
    == "Listening on would mend a trouble, but cost the friendship. Leave now."
}

test "she lets it finish if you'd still part friends" {
  expect advice(replay(last_evening + offers(9, :compliment)))
    == "Let it finish. Listening costs no incense."
}

test "with a mark left, she warns of a pile that would mend a trouble but leave you deep in debt" {
  said: List<Offer> = [
    :request(:catfish), :request(:sluice), :question, :compliment,
    :gift(:cucumber), :gift(:cucumber), :question, :question,
  ]
  game = replay(last_evening + said.map(offer => Move.offer(offer)))
  expect game.incense_left() == 1 and game.temper.liking == 6 and game.parting().you_owe == 1
  expect advice(game) == "Listening on would mend a trouble, but risk the friendship."
}

test "she still urges you to listen if there's incense to answer for what that brings" {
  said = offers(1, :request(:sluice)) + offers(2, :question) + offers(1, :gift(:cucumber))
  expect advice(replay(last_evening + said)) == "That pile is just right. Now hush, and listen."
}

test "she counts down to a point that has both the trouble mended and the friendship" {
  moves = last_evening + offers(7, :apology) + offers(1, :request(:sluice)) + offers(1, :compliment)
  expect [0, 1, 2].map(times => advice(replay(moves + listens(times)))) == [
    "Listen twice, and stop there.",
    "Listen once, and stop there.",
    "Listening on would cost the friendship. Leave now.",
  ]
  left = replay(moves + listens(2) + [:go_home])
  expect left.ending() == :endless_bow and left.mended == [:sluice]
}

test "she names that point while there's still incense" {
  said: List<Offer> = [:gift(:sake), :request(:catfish), :request(:arm), :bow, :bow, :gift(:gourd)]
  moves = last_evening + said.map(offer => Move.offer(offer))
  expect replay(moves).incense_left() == 3
  expect advice(replay(moves)) == "Listen six times, and stop there."
  expect replay(moves + listens(6)).mended == [:catfish]
}

data Stakes { costs_friendship: Bool, mends: Bool, spills: Bool }

// Plays the story both ways from here: leaving at once, and hearing the pile first.
fn stakes(moves: [Move]) -> Stakes {
  hearing = hearing_out(replay(moves))
  left = replay(moves + [:go_home])
  stayed = replay(moves + hearing + [:go_home])
  Stakes {
    costs_friendship: left.ending()?.is_friendship == true
      and stayed.ending()?.is_friendship == false,
    mends: stayed.mended != left.mended,
    spills: hearing.has(:refill),
  }
}

test "the late piles often cost a friendship, with and without a mending or a spill" {
  costly = List
    .filled_by(300, seed => stakes(late_pile(u32(seed))[..last_evening.size + 9]))
    .filter(it => it.costs_friendship)
  for mends in [true, false] {
    for spills in [true, false] {
      expect costly.has(Stakes { costs_friendship: true, mends, spills })
    }
  }
}

// Answers graciously until the incense or the debts run out, and then leaves.
fn parts_friends(take game: Game) -> Bool {
  for _ in 0..game.incense_left() { _ = game.play(:answer(:gracious)) }
  game.play(:go_home) and game.ending()?.is_friendship == true
}

data Point { listens: Size, spills: Bool, mended: Size, is_safe: Bool }

// Every point from here to the bottom of the pile, including those at which the dish is dry.
fn points(take game: Game) -> List<Point> {
  hearing = hearing_out(game)
  var found = List<Point>()
  for count in 0..=hearing.size {
    if count > 0 { expect game.play(hearing[count - 1]) }
    found.push(Point {
      listens: hearing[..count].count(move => move == :listen),
      spills: hearing[..count].has(:refill),
      mended: game.mended.size,
      is_safe: parts_friends(game),
    })
  }

  found
}

fn last_evening_games(seed: u32) -> List<Game> {
  moments(seed).map(moves => replay(moves)).filter(game => game.occasion == :story(:fourth))
}

// This goes by her words, so that it would notice a new way of urging you on.
fn speaks_of_listening(words: Str) -> Bool {
  words.lower_ascii().contains("listen") or words.lower_ascii().contains("hear")
}

test "on the last evening, her advice never costs a safe friendship or a safe mending" (seed: u32) {
  for game in last_evening_games(seed) {
    said = advice(game).lower_ascii()
    way = points(game)
    if way[0].is_safe and not way[way.size - 1].is_safe {
      expect not speaks_of_listening(said)
        or said.contains("friendship")
        or said.contains("stop there")
    }

    if way.any(point => point.is_safe and point.mended > way[0].mended) {
      expect not said.contains("leave")
    }
  }
}

type Expected = as_usual | stop_ahead(Point) | leave(mends: Bool) | risk(mends: Bool)

// The rule in README.md, worked out by playing on.
fn expected(game: Game) -> Expected {
  way = points(game)
  bottom = way[way.size - 1]
  if game.is_dry() or bottom.is_safe { return :as_usual }
  safe = way.filter(point => point.is_safe)
  best = safe.min_by(point => (-point.mended, point.listens)) else return :as_usual
  if best.listens > 0 { return :stop_ahead(best) }
  mends = bottom.mended > best.mended
  if game.incense_left() == 0 { return :leave(mends) }
  if speaks_of_listening(usual_advice(game)) { :risk(mends) } else { :as_usual }
}

fn gain(mends: Bool) -> Str {
  if mends { "mend a trouble, but " } else { "" }
}

test "she names a stop or warns just when the rule says to, and otherwise speaks as usual" (
  seed: u32,
) {
  for moves in moments(seed) {
    game = replay(moves)
    said = advice(game)
    match expected(game) {
      :stop_ahead(point) => {
        refilling = if point.spills { "refilling at any spill, " } else { "" }
        expect said == "Listen {how_often(point.listens)}, {refilling}and stop there."
      }
      :leave(mends) =>
        expect said == "Listening on would {gain(mends)}cost the friendship. Leave now."
      :risk(mends) => expect said == "Listening on would {gain(mends)}risk the friendship."
      :as_usual => expect said == usual_advice(game) and not said.contains("friendship")
    }
  }
}

test "the stories call for each of those, including a stop beyond a spill" {
  var found = List<Expected>()
  for seed in 0..100 {
    found.append(last_evening_games(u32(seed)).map(game => expected(game)))
  }

  for is_so in [true, false] {
    expect found.has(:leave(is_so)) and found.has(:risk(is_so))
    expect found.any(it => it is :stop_ahead(point) and point.spills == is_so)
  }
}

test "her counts are in words up to nine" {
  numbers = ["three", "four", "five", "six", "seven", "eight", "nine", "10", "11"]
  for at, number in numbers { expect how_often(at + 3) == "{number} times" }
}
