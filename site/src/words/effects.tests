import ../rules/game { Move, replay }

test "the bow's button warns of a spill just when the bow would cause one" {
  bow = Move.offer(:bow)
  pile: List<Move> = [:answer(:gracious), bow, bow, bow, :offer(:gift(:cucumber))]

  // This leaves mood 7 and water 2, but cutting in would make it wary.
  low = pile + [:listen, :listen, :listen]
  expect offer_effect(replay(low), :bow) == "−2 mood"
  expect offer_effect(replay(low + [:answer(:gracious)]), :bow) == "spills the dish"
}
