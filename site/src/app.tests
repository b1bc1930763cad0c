import test_tabs { css, open_tab }

with test_tabs

test "the kappa is drawn wary, with a full dish" {
  tab = open_tab("/")
  expect tab.count(css(".kappa.mood-wary")) == 1
  expect tab.attribute(css(".pool"), "rx") == "39"
}
