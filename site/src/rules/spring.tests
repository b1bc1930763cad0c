import ./search { cheapest_win }
import ./stories { whole_night }

fn win(edit spring: Spring, night: Night, asks: Bool = false) {
  spring.start(night)
  if asks { spring.ask_grandmother() }
  way = cheapest_win(replay([], night: night)) else panic("the night can't be won")
  for move in way.moves { expect spring.play(move) }
}

fn open_nights(spring: Spring) -> List<Int> {
  Night.all.filter(night => is_open(spring.prizes(), night)).map(night => night.number())
}

test "each night that's won opens the next that's closed, once" {
  var spring = Spring()
  expect open_nights(spring) == [1, 2, 3]
  spring.start(:refusal)
  expect spring.attempt is none
  win(edit spring, :spill, asks: true)
  win(edit spring, :spill)
  expect open_nights(spring) == [1, 2, 3, 4]
  win(edit spring, :refusal, asks: true)
  expect open_nights(spring) == [1, 2, 3, 4, 5]
}

test "a night keeps its best lantern, whichever came first" (first_asks: Bool, second_asks: Bool) {
  var spring = Spring()
  win(edit spring, :warm_word, asks: first_asks)
  win(edit spring, :warm_word, asks: second_asks)
  best = if first_asks and second_asks { Lantern.paper } else { :gold }
  expect best_lantern(spring.lanterns, :warm_word) == best and nights_won(spring.lanterns) == 1
}

test "asking after you've gone home changes nothing" {
  var spring = Spring()
  win(edit spring, :warm_word)
  before = copy spring
  spring.ask_grandmother()
  expect spring == before
}

test "an attempt starts afresh, whatever came before it" (seed: u32) {
  var spring = Spring()
  spring.start(:spill)
  spring.ask_grandmother()
  for move in whole_night(:spill, seed) { expect spring.play(move) }

  win(edit spring, :spill)
  expect spring.attempt?.prize() == Prize { night: :spill, lantern: :gold }
}
