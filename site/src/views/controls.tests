import test_tabs { css }
import ../helpers {
  after, after_spill, click_all, gracious, listen, mercy_notes, request_notes, skip_to_next_evening,
}
import ../rules/replies { reply_to }
import ../rules/stories { whole_story }

test "a request doesn't say that it needs a mood and a dish when a favor is due" with test_tabs {
  tab = after_spill()
  tab.click(each("Refill the dish", "Bargain"))
  expect request_notes(tab) == ["Asked. Granted if heard next"]
}

// The favor goes to the topmost request, which needn't be the next that you make.
test "a refill promises its favor to the next request that's heard" with test_tabs {
  expect mercy_notes(after_spill()).first()
    == "It will be grateful. It will grant the next request that it reaches tonight: the blocked sluice."
}

fn mercy_after(bows: Size) -> List<Text> {
  tab = after([gracious])
  for _ in 0..bows { tab.click("Bow") }
  tab.click("Cucumber")
  listen(tab, 4)
  mercy_notes(tab)
}

test "a dry dish promises no help if no request is waiting and no incense is left" with test_tabs {
  expect mercy_after(5) == [
    "It will be grateful. No help can come of it tonight.",
    "No help can come of it tonight. It will bear a grudge to the end.",
  ]
}

test "a dry dish says that you have yet to ask, if you still can" with test_tabs {
  expect mercy_after(3) == [
    "It will be grateful. It will grant the next request that it reaches tonight. You have yet to ask.",
    "It must grant all your requests tonight. You have yet to ask. It will bear a grudge to the end.",
  ]
}

test "a refill names the topmost request, and a bargain names them all" with test_tabs {
  tab = after([gracious, "The blocked sluice"])
  skip_to_next_evening(tab)
  click_all(tab, ["Observe: so am I.", "The miller’s arm", "Bow", "Bow", "Cucumber"])
  listen(tab, 4)
  expect mercy_notes(tab) == [
    "It will be grateful. It will grant the next request that it reaches tonight: the miller’s arm.",
    "It must grant all your requests tonight: the miller’s arm and the blocked sluice. It will bear a grudge to the end.",
  ]
}

test "what a request's button asks for is met just when the kappa would grant it" (seed: u32) {
  var game = Game()
  for move in whole_story(seed) {
    _ = game.play(move)
    for trouble in game.troubles().filter(trouble => not game.mended.has(trouble)) {
      note = standing(game, trouble)
      is_met = note.contains("Granted")
        or (note.contains(game.temper.mood().name) and note.contains(game.temper.dish().name))
      expect is_met == reply_to(:request(trouble), game.temper).is_help()
    }
  }
}
