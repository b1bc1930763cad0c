import test_tabs { css }
import ../helpers { after_spill }

test "a request doesn't say that it needs a mood and a dish when a favor is due" with test_tabs {
  tab = after_spill()
  tab.click(each("Refill the dish", "Bargain"))
  expect tab.texts(css(".trouble small")) == ["Asked. Granted if heard next"]
}

// The favor goes to the topmost request, which needn't be the next that you make.
test "a refill promises its favor to the next request that's heard" with test_tabs {
  expect after_spill().texts(css(".mercy small")).first()
    == "It will be grateful, and grant the next request that it reaches tonight."
}
