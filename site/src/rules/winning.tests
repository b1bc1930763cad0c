import ./game { Move, replay }
import ./stories { listens }

const gracious = Move.answer(:gracious)

fn first_night(sweetener: Move, later: [Move]) -> Game {
  replay([gracious, :offer(:request(:sluice)), sweetener] + listens(2) + later, night: :warm_word)
}

test "a win at par is gold unless you asked, and lights nothing until you go home" {
  game = first_night(:offer(:compliment), [:go_home])
  expect lantern_earned(game, false) == :gold and lantern_earned(game, true) == :paper
  expect lantern_earned(first_night(:offer(:compliment), []), false) is none
}

test "one debt loses the night, and answering it wins over par" {
  lost = first_night(:offer(:question), [:go_home])
  expect shortfalls(lost) == [:you_owe(1)] and lantern_earned(lost, false) is none
  expect lantern_earned(first_night(:offer(:question), [gracious, :go_home]), false) == :paper
}

test "a mood of 4 wins, and one of 3 or 2 doesn't" {
  mended = [Move.offer(:request(:catfish)), :offer(:gift(:gourd))] + listens(3)
  expect shortfalls(replay(mended, night: :passing_bow)) == [:you_owe(1), :low_mood]
  expect shortfalls(replay(mended + [:answer(:blunt)], night: :passing_bow)) == [:low_mood]
  expect is_winning(replay(mended + [gracious], night: :passing_bow))
}

test "a night can be lost for every reason at once" {
  moves = [gracious, :offer(:bow), :offer(:gift(:sake))] + listens(2) + [:bargain]
  expect shortfalls(replay(moves[1..], night: :spill))
    == [:unmended(:ford), :you_owe(1), :kappa_owes(2), :bargained, :low_mood]
  expect shortfalls(replay(moves + listens(2), night: :spill)) == [:bargained, :low_mood]
}
