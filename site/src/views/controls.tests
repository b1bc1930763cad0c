import test_tabs { css }
import ../helpers { after_spill }
import ../rules/replies { reply_to }
import ../rules/stories { whole_story }

test "a request doesn't say that it needs a mood and a dish when a favor is due" with test_tabs {
  tab = after_spill()
  tab.click(each("Refill the dish", "Bargain"))
  expect tab.texts(css(".trouble small")) == ["Asked. Granted if heard next"]
}

// The favor goes to the topmost request, which needn't be the next that you make.
test "a refill promises its favor to the next request that's heard" with test_tabs {
  expect after_spill().texts(css(".mercy small")).first()
    == "It will be grateful, and grant the next request that it reaches tonight."
}

test "what a request's button asks for is met just when the kappa would grant it" (seed: u32) {
  var game = Game()
  for move in whole_story(seed) {
    _ = game.play(move)
    for trouble in game.troubles().filter(trouble => not game.mended.has(trouble)) {
      note = standing(game, trouble)
      is_met = note.contains("Granted")
        or (note.contains(game.temper.mood().name) and note.contains(game.temper.dish().name))
      expect is_met == reply_to(:request(trouble), game.temper).is_help()
    }
  }
}
