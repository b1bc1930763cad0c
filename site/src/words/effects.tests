import ../rules/game { replay }
import ../rules/nights { Night }
import ../rules/stories { all_moves, hearing_out, listens, moments, night_moments, offers }

test "the bow's button warns of a spill just when the bow would cause one" {
  bow = Move.offer(:bow)
  pile: List<Move> = [:answer(:gracious), bow, bow, bow, :offer(:gift(:cucumber))]

  // This leaves mood 7 and water 2, but cutting in would make it wary.
  low = pile + [:listen, :listen, :listen]
  expect offer_effect(replay(low), :bow) == "−2 mood"
  expect offer_effect(replay(low + [:answer(:gracious)]), :bow) == "spills the dish"
}

fn check_dives(game: Game) {
  for move in all_moves {
    :offer(offer) = move else continue
    var heard = copy game
    if not heard.play(move) { continue }
    while heard.ledger.top(:kappa) != game.ledger.top(:kappa) and heard.play(:listen) {}

    dived = heard.ledger.events.last() == :happened(:dived)
    expect offer_effect(game, offer).ends_with(", then fills its dish") == dived
  }
}

test "a courtesy's button speaks of a dive just when one follows its reply" (seed: u32) {
  for moves in moments(seed) { check_dives(replay(moves)) }
}

test "the dive follows your praise if the ferryman's bow will land on top of it" {
  game = replay([:go_home, :answer(:gracious), :answer(:gracious)])
  expect offer_effect(game, :compliment) == "+1 mood, then fills its dish"
}

// The troubles that are mended, in order, by making `more` moves and then hearing the pile out.
fn mended_by(game: Game, more: [Move]) -> List<Trouble> {
  var heard = copy game
  for move in more { _ = heard.play(move) }
  for move in hearing_out(heard) { _ = heard.play(move) }

  heard.mended[game.mended.size..]
}

// Makes each choice over a dry dish, and compares the help that comes with what its button said.
fn check_promises(game: Game) {
  expect game.is_dry()
  for (choice, note) in [(Move.refill, refill_effect(game)), (Move.bargain, bargain_effect(game))] {
    granted = mended_by(game, [choice])
    for trouble in Trouble.all {
      is_favored = if choice == :refill { granted.first() == trouble } else { granted.has(trouble) }
      expect note.contains(tale(trouble).title.lower_ascii()) == is_favored
    }

    can_help = Trouble.all.any(it => not mended_by(game, [choice, :offer(:request(it))]).is_empty())
    expect note.contains("grant") == can_help
    expect note.contains("No help can come of it tonight") == not can_help
    expect note.contains("You have yet to ask") == (can_help and granted.is_empty())
    expect note.contains("grudge") == (choice == :bargain)
  }
}

test "a dry dish's buttons promise just the help that comes of them" (seed: u32) {
  for moves in moments(seed) {
    if replay(moves).is_dry() { check_promises(replay(moves)) }
  }
}

test "the buttons keep their word in spring too" (night: Night, seed: u32) {
  for game in night_moments(night, seed) {
    if game.is_dry() { check_promises(game) } else { check_dives(game) }
  }
}

const gracious: List<Move> = [:answer(:gracious)]

test "no help is promised if there's incense, but no trouble left to ask about" {
  mending = gracious + [Move.offer(:request(:sluice)), :offer(:gift(:cucumber))] + listens(2)
  moves = mending + offers(3, :bow) + listens(3)
  expect replay(moves).incense_left() == 1
  expect bargain_effect(replay(moves)).starts_with("No help")
  check_promises(replay(moves))
}

test "the request that a refill names is granted, even if the dish must be refilled again" {
  first_evening =
    gracious + [Move.offer(:request(:sluice)), :offer(:bow)] + gracious + offers(3, :bow)
  second_evening = gracious + offers(2, :bow) + [:offer(:gift(:cucumber))] + listens(4)
  moves = first_evening + [Move.go_home] + second_evening
  expect hearing_out(replay(moves + [:refill])).has(:refill)
  check_promises(replay(moves))
}

expect names([:ford, :arm, :sluice])
  == "horses at the ford, the miller’s arm and the blocked sluice"
