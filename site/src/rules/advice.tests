import ../words/sayings { saying }
import ./game { replay }
import ./stories { hearing_out, moments }

// Answers graciously until the incense or the debts run out, and then leaves.
fn parts_friends(take game: Game) -> Bool {
  for _ in 0..game.incense_left() { _ = game.play(:answer(:gracious)) }
  game.play(:go_home) and game.ending()?.is_friendship == true
}

data Point { listens: Size, spills: Bool, mended: Size, is_safe: Bool }

// Every point from here to the bottom of the pile, including those at which the dish is dry.
fn points(take game: Game) -> List<Point> {
  hearing = hearing_out(game)
  var found = List<Point>()
  for count in 0..=hearing.size {
    if count > 0 { expect game.play(hearing[count - 1]) }
    found.push(Point {
      listens: hearing[..count].count(move => move == :listen),
      spills: hearing[..count].has(:refill),
      mended: game.mended.size,
      is_safe: parts_friends(game),
    })
  }

  found
}

fn last_evening_games(seed: u32) -> List<Game> {
  moments(seed).map(moves => replay(moves)).filter(game => game.occasion == :story(:fourth))
}

// This goes by her words, so that it would notice a new way of urging you on.
fn speaks_of_listening(words: Str) -> Bool {
  words.lower_ascii().contains("listen") or words.lower_ascii().contains("hear")
}

test "on the last evening, her advice never costs a safe friendship or a safe mending" (seed: u32) {
  for game in last_evening_games(seed) {
    said = saying(advice(game)).lower_ascii()
    way = points(game)
    if way[0].is_safe and not way[way.size - 1].is_safe {
      expect not speaks_of_listening(said)
        or said.contains("friendship")
        or said.contains("stop there")
    }

    if way.any(point => point.is_safe and point.mended > way[0].mended) {
      expect not said.contains("leave")
    }
  }
}

// The rule in README.md, worked out by playing on.
fn expected(game: Game) -> Advice {
  usual = usual_advice(game)
  way = points(game)
  bottom = way[way.size - 1]
  if game.is_dry() or bottom.is_safe { return usual }
  safe = way.filter(point => point.is_safe)
  best = safe.min_by(point => (-point.mended, point.listens)) else return usual
  if best.listens > 0 { return :stop_partway(best.listens, best.spills) }
  mends = bottom.mended > best.mended
  if game.incense_left() == 0 { return :leave_to_keep_friendship(mends) }
  if speaks_of_listening(saying(usual)) { :beware_of_listening(mends) } else { usual }
}

test "she names a stop or warns just when the rule says to, and otherwise speaks as usual" (
  seed: u32,
) {
  for moves in moments(seed) {
    game = replay(moves)
    expect advice(game) == expected(game)
    expect not saying(usual_advice(game)).contains("friendship")
  }
}

test "the stories call for each of those, including a stop beyond a spill" {
  var found = List<Advice>()
  for seed in 0..100 {
    found.append(last_evening_games(u32(seed)).map(game => expected(game)))
  }

  for is_so in [true, false] {
    expect found.has(:leave_to_keep_friendship(is_so)) and found.has(:beware_of_listening(is_so))
    expect found.any(it => it is :stop_partway(_, spills) and spills == is_so)
  }
}
