test "no two of the kappa's courtesies are labeled or remembered alike" {
  expect Set.of(Gesture.all.map(gesture => script(gesture).label)).size == Gesture.all.size
  expect Set.of(Gesture.all.map(gesture => script(gesture).memory)).size == Gesture.all.size
}
