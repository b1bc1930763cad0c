fn liking(level: Liking) -> Temper { Temper { liking: level, water: 2 } }

test "talk stops short of gratitude and bitterness, and can't shift either" {
  expect liking(8).pleased(3) == liking(9)
  expect liking(2).pleased(-3) == liking(1)
  expect grateful.pleased(-3) == grateful
  expect bitter.pleased(3) == bitter
}

test "overnight the dish fills, warmth cools, crossness keeps and neglect rankles" {
  expect liking(9).next_evening(0) == Temper { liking: 5, water: 9 }
  expect liking(2).next_evening(0).liking == 2
  expect liking(10).next_evening(2).liking == 3
  expect liking(5).next_evening(30).liking == 1
  expect bitter.next_evening(0).liking == 1
}
