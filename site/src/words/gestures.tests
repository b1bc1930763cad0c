import ../rules/game { replay }
import ../rules/stories { whole_story }

test "no two of the kappa's courtesies are labeled or remembered alike" {
  expect Set.of(Gesture.all.map(gesture => script(gesture).label)).size == Gesture.all.size
  expect Set.of(Gesture.all.map(gesture => script(gesture).memory)).size == Gesture.all.size
}

table subject(gesture: Gesture) -> Str {
  :good_evening  => "evening"
  :wave          => "wav"
  :handshake     => "hand"
  :moon_greeting => "moon"
  :your_family   => "mother"
  :wrestling     => "wrestle"
  :coming_back   => "spring"
  :being_dry     => "hurt"
  :roofs         => "rain"
  :pickles       => "pickles"
  :your_hat      => "your hat"
  :your_ankles   => "ankles"
  :your_voice    => "voice"
  :sandal        => "sandal"
  :dripping      => "dripping"
  :its_tone      => "tone"
  :apologizing   => "apologizing"
  :sweetfish     => "sweetfish"
  :pebble        => "pebble"
  :snail         => "snail"
  :pearl         => "pearl"
}

test "each memory is of the courtesy that was paid" {
  for gesture in Gesture.all {
    words = script(gesture)
    expect words.memory.contains(subject(gesture))
    expect "{words.label} {words.speech}".contains(subject(gesture))
  }
}

test "a courtesy that can be paid twice isn't said to be the only one" (seed: u32) {
  events = replay(whole_story(seed)).ledger.events
  for gesture in Gesture.all {
    if events.count(event => event == :gestured(gesture)) < 2 { continue }
    told = "{script(gesture).speech} {script(gesture).memory}"
    for boast in ["only", "all that I have", "my last", "best"] { expect not told.contains(boast) }
  }
}
