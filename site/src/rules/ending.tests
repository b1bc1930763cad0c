const perfect = Parting {
  temper: Temper { liking: 6, water: 9 },
  has_bargained: false,
  mended: 4,
  you_owe: 0,
  kappa_owes: 0,
}

test "the festival needs every trouble mended and nothing owed on either side" {
  expect perfect.ending() == :festival
  expect Parting { ..perfect, mended: 3 }.ending() == :fish_at_the_door
  expect Parting { ..perfect, you_owe: 1 }.ending() == :fish_at_the_door
  expect Parting { ..perfect, kappa_owes: 4 }.ending() == :fish_at_the_door
  expect Parting { ..perfect, kappa_owes: 5 }.ending() == :endless_bow
}

test "a bargain earns a grudge, and so does enough neglect" {
  expect Parting { ..perfect, has_bargained: true }.ending() == :oath
  expect Parting { ..perfect, you_owe: 2 }.ending() == :fish_at_the_door
  expect Parting { ..perfect, you_owe: 3 }.ending() == :empty_river
  expect Parting { ..perfect, you_owe: 30 }.ending() == :empty_river
}
