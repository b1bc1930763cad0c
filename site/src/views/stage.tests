import test_tabs { css }
import ../helpers { after, bubble, choose_night, click_all, skip_to_next_evening }

with test_tabs

test "a bow is returned with a splash, and the kappa dives only once it owes nothing" {
  tab = after(["Bow", "Bow"])
  expect tab.count(css(".you .pose-deep_bow")) == 1 and tab.count(css(".splash")) == 0
  tab.click("Listen")
  expect tab.count(css(".kappa .pose-bow")) == 1 and tab.count(css(".splash")) == 1
  expect tab.count(css(".diving")) == 0
  tab.click("Listen")
  expect tab.count(css(".diving")) == 1
  expect tab.texts(css(".caption"))
    == ["Owing nothing, it ducks under the river and comes up with a full dish."]
}

test "your own words show in the scene, and so does a visitor" {
  tab = after([])
  skip_to_next_evening(tab)
  click_all(tab, ["Bow", "Bow", "Praise"])
  expect bubble(tab) == ["What a splendid shell."] and tab.count(css(".bubble.from-you")) == 1
  expect tab.count(css(".boat-ferryman")) == 1
  tab.click("Listen")
  expect tab.count(css(".boat")) == 0
}

test "spring has blossom in place of fireflies, and shows only the night's troubles" {
  tab = after([])
  parts = [".sky-spring", ".blossom", ".petal", ".firefly", ".watered", ".turning", ".crooked"]
  expect parts.filter(part => tab.count(css(part)) > 0) == [".firefly", ".crooked"]
  choose_night(tab, 1)
  expect parts.filter(part => tab.count(css(part)) > 0)
    == [".sky-spring", ".blossom", ".petal", ".turning"]
}
