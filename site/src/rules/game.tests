const bow = Move.offer(:bow)
const cucumber = Move.offer(:gift(:cucumber))
const ask_sluice = Move.offer(:request(:sluice))

// The request lies under three bows, which a kappa warmed by the cucumber returns too deeply.
const to_spill: List<Move> = [
  :answer(:gracious),
  ask_sluice,
  bow,
  bow,
  bow,
  cucumber,
  :listen,
  :listen,
  :listen,
  :listen,
]

fn owed(game: Game) -> List<Gesture> {
  game.ledger.pile(:you).map(id => game.ledger.gesture_at(id))
}

test "a request is granted if the gift lies on top of it, and refused if it lies beneath" {
  expect replay([ask_sluice, cucumber, :listen, :listen]).mended == [:sluice]
  expect replay([cucumber, ask_sluice, :listen, :listen]).mended.is_empty()
}

test "a trouble can be raised again only after a refusal, and not before it's known" {
  expect not replay([ask_sluice]).allows(ask_sluice)
  expect replay([ask_sluice, :listen]).allows(ask_sluice)
  expect not replay([ask_sluice, cucumber, :listen, :listen]).allows(ask_sluice)
  expect not Game().allows(:offer(:request(:arm)))
  expect replay([:go_home]).allows(:offer(:request(:arm)))
}

test "a gift is given once, and keeps if it isn't" {
  expect not replay([cucumber]).allows(cucumber)
  expect replay([:go_home, :go_home, :go_home, cucumber]).basket == [:sake, :gourd, :cucumber]
}

test "the kappa refills its dish as soon as it owes nothing" {
  expect replay([bow, bow, :listen]).temper.water == 7
  expect replay([bow, bow, :listen, :listen]).temper.water == 9
}

test "cutting in annoys it once, and adding to a pile that it hasn't begun doesn't" {
  expect replay([bow, bow, bow]).temper.liking == 4
  expect replay([bow, bow, :listen, bow, bow]).temper.liking == 3
  expect replay([bow, :listen, bow]).temper.liking == 4
  expect replay([bow, bow, :listen, :answer(:gracious)]).temper.liking == 5
}

test "when the incense is out you can only listen or leave" {
  game = replay(List.filled(7, bow))
  expect not game.allows(bow) and not game.allows(:answer(:gracious))
  expect game.allows(:listen) and game.allows(:go_home)
}

test "interruptions land on top of both piles" {
  game = replay([:go_home, ask_sluice, cucumber, :offer(:apology)])
  expect game.ledger.pile(:kappa).map(id => game.ledger.offer_at(id))
    == [:request(:sluice), :gift(:cucumber), :apology, :bow]
  expect owed(replay([bow, bow, bow])) == [:good_evening, :your_family]
}

test "a dry kappa can't answer, and can't be left" {
  game = replay(to_spill)
  expect game.is_dry()
  expect not game.allows(:listen) and not game.allows(:go_home) and not game.allows(bow)
}

test "a refill and a bargain both get the buried request granted" {
  refilled = replay(to_spill + [:refill, :listen])
  expect refilled.mended == [:sluice] and refilled.temper.mood() == :warm
  bargained = replay(to_spill + [:bargain, :listen])
  expect bargained.mended == [:sluice] and bargained.temper.mood() == :bitter
}

test "neither a refill nor a bargain lets you off what you owe" {
  mercy = each(Move.refill, Move.bargain)
  ledger = replay(to_spill + [mercy, :go_home]).ledger
  pearls: List<Gesture> = if mercy == :refill { [:pearl] } else { [] }
  expect ledger.events.last_where(event => event is :met_again(_)) is some(:met_again(recalled))
    and recalled.map(id => ledger.gesture_at(id)) == [Gesture.your_family, :sweetfish] + pearls
}

test "a mended trouble stays mended, however the evening is left" {
  mend_first: List<Move> = [ask_sluice, cucumber, :listen, :listen, :answer(:gracious)]
  dry = mend_first + List.filled(3, bow) + List.filled(3, Move.listen)
  expect replay(dry).is_dry()
  game = replay(dry + [each(Move.refill, Move.bargain)] + List.filled(each(1..=4), Move.go_home))
  expect game.mended == [:sluice]
}

// On the second evening, the dish is emptied with two requests still on the pile.
const to_spill_on_two_requests: List<Move> = [
  :answer(:gracious),
  ask_sluice,
  :go_home,
  :offer(:request(:arm)),
  :answer(:gracious),
  bow,
  bow,
  cucumber,
] + List.filled(4, Move.listen)

test "a refill earns one favor, and a bargain every favor" {
  expect replay(to_spill_on_two_requests + [:refill, :listen]).mended == [:arm]

  // After one more bow, the dish is too low for the sluice to be granted on its merits.
  hear_both: List<Move> = [bow, :listen, :listen, :listen]
  expect replay(to_spill_on_two_requests + [:refill] + hear_both).mended == [:arm]
  expect replay(to_spill_on_two_requests + [:bargain] + hear_both).mended == [:arm, :sluice]
}

test "favors that aren't asked that evening are lost" {
  game = replay(to_spill + [each(Move.refill, Move.bargain), :go_home, :listen])
  expect game.mended.is_empty() and not game.is_request_waiting(:sluice)
}

test "a bargain is remembered to the end" {
  expect replay(to_spill + [:bargain] + List.filled(4, Move.go_home)).ending() == :oath
}

test "a parting is friendly if your debts leave its mood at 4, and not at 3" {
  three_evenings = List.filled(3, 0).flat_map(_ => [Move.answer(:gracious), :go_home])

  // The last evening starts at mood 5, with its greeting unanswered.
  expect replay(three_evenings + [:go_home]).ending() == :fish_at_the_door
  expect replay(three_evenings + [bow, bow, :listen, bow, :go_home]).ending() == :empty_river
  expect replay(three_evenings).ending() is none
}

test "both piles last overnight, and yours sours the kappa" {
  game = replay([bow, bow, bow, :go_home])
  expect game.ledger.pile(:kappa).size == 3
  expect owed(game) == [:good_evening, :your_family, :wave]
  expect game.temper.liking == 2 and game.incense_left() == 8
}

test "it outdoes your apologies with different ones before it repeats itself" {
  game = replay(List.filled(4, Move.offer(:apology)) + List.filled(4, Move.listen))
  expect owed(game)[2..] == [:dripping, :its_tone, :apologizing, :dripping]
}

test "no trouble is mended twice, whatever is played" (moves: List<Move>) {
  mended = replay(to_spill + [:bargain] + moves).mended
  expect Set.of(mended).size == mended.size
}
