import test_tabs { BrowserTab, css }
import ../helpers {
  after, after_spill, click_all, gracious, has_dialog, listen, open_at, reload_with,
  skip_to_next_evening, skip_to_the_end,
}
import ../rules/stories { last_evening }

with test_tabs

fn outcome(tab: BrowserTab) -> List<Text> { tab.texts(css(".finale hgroup > *")) }

// Counts the watered paddies, the turning wheels and the crooked houses in the scene.
fn village(tab: BrowserTab) -> List<Int> {
  [".watered", ".turning", ".crooked"].map(part => tab.count(css(part)))
}

test "four well-mannered evenings earn the festival" {
  set_time_limit(120s)

  tab = after([gracious, "The blocked sluice", "Praise", "Well, thank you. And yours?"])
  listen(tab, 2)
  expect village(tab) == [1, 0, 3]
  skip_to_next_evening(tab)
  click_all(tab, ["Observe: so am I.", "The miller’s arm", "Sake", "Praise"])
  listen(tab, 4)
  expect village(tab) == [1, 1, 3]
  skip_to_next_evening(tab)
  click_all(tab, [
    "How refreshing.", "The great catfish", "Don’t be childish.", "Bow", "Listen", "Gourd",
  ])
  listen(tab, 3)
  expect village(tab) == [1, 1, 0]
  click_all(tab, ["Apology", "Listen"])
  skip_to_next_evening(tab)
  click_all(tab, ["Horses at the ford", "Bow", "Bow", "Bow", "Listen", "Only a little, thank you."])
  listen(tab, 3)
  click_all(tab, ["Refill the dish", "Listen", "It was only water.", "And a finer one to you."])
  click_all(tab, ["With the first cucumber.", "Say farewell", "Leave"])
  expect outcome(tab) == ["A friendship", "The Cucumber Festival"]
  expect tab.count(css(".print-festival .firework")) == 3 and tab.count(css(".village b")) == 4
}

test "a bargain earns a grudge, and the ending says what it bought" {
  tab = after_spill()
  click_all(tab, ["Bargain", "Listen"])
  skip_to_the_end(tab)
  expect outcome(tab) == ["A grudge", "The Handprint Oath"] and tab.count(css(".seal")) == 1
  expect tab.texts(css(".village li")) == [
    "The blocked sluice: mended",
    "The miller’s arm: not mended",
    "The great catfish: not mended",
    "Horses at the ford: not mended",
  ]
}

test "ignoring the kappa earns a grudge that lists every slight, and you can play again" {
  tab = after([])
  skip_to_the_end(tab)
  expect outcome(tab) == ["A grudge", "The Empty Rock"]
  expect drawn(tab, ".finale") == [:empty_river]
  expect tab.texts(css(".remembered q")) == ["You left 4 courtesies unanswered."]
  expect tab.texts(css(".remembered li")) == [
    "On the first evening, I wished you good evening.",
    "On the second evening, I waved to you.",
    "On the third evening, I offered you my hand.",
    "On the fourth evening, I wished you a fine moon.",
  ]
  click_all(tab, ["Play again", "Start over"])
  expect tab.is_visible("Evening 1 of 4 · 7 things left to say")
}

test "playing again asks first, and Enter or Escape keeps the story" {
  tab = open_at(last_evening)
  click_all(tab, ["Say farewell", "Leave", "Play again"])
  expect tab.is_focused("Keep this story")
  tab.press(each("enter", "escape"))
  expect outcome(tab) == ["A friendship", "Fish at the Door"]
  tab.click("Take back")
  expect tab.is_visible("Evening 4 of 4 · 9 things left to say")
}

test "a double click asks once, and the story that's kept can have its last evening redone" {
  tab = open_at(last_evening)
  click_all(tab, ["Say farewell", "Leave"])
  tab.double_click("Play again")
  expect tab.count(css("dialog")) == 1
  tab.click("Keep this story")
  expect not has_dialog(tab) and outcome(tab) == ["A friendship", "Fish at the Door"]
  click_all(tab, ["Try again", "Redo this evening"])
  expect tab.texts(css(".arrival h2")) == ["The fourth evening"]
  tab.click("Kneel by the river")
  expect tab.is_visible("Evening 4 of 4 · 10 things left to say") and tab.is_visible("Endings 1/5")
  expect tab.is_visible("Mood 5: wary") and tab.is_visible("You owe 1")
}

test "agreeing opens a new story, and keeps the ending" {
  tab = open_at(last_evening + [:go_home])
  click_all(tab, ["Play again", "Start over"])
  expect tab.is_visible("Evening 1 of 4 · 7 things left to say") and tab.is_visible("Endings 1/5")
}

test "a friend who's owed five replies never leaves" {
  bows = each(3, 4)
  tab = after([])
  for greeting in [gracious, "Observe: so am I.", "How refreshing."] {
    tab.click(greeting)
    skip_to_next_evening(tab)
  }

  // The monk adds one more.
  for _ in 0..bows { tab.click("Bow") }
  click_all(tab, ["And a finer one to you.", "Say farewell", "Leave"])
  expect tab.count(css(".unreturned li")) == bows + 1
  expect tab.texts(css(".unreturned li"))[..2] == ["The monk’s riddle", "Your bow"]
  expect outcome(tab)[1] == if bows == 4 { "The Endless Bow" } else { "Fish at the Door" }
  expect drawn(tab, ".finale") == [if bows == 4 { Ending.endless_bow } else { :fish_at_the_door }]
}

// Something that's drawn in this ending's picture, and in no other's.
table emblem(ending: Ending) -> Str {
  :festival         => ".firework"
  :fish_at_the_door => ".footprint"
  :endless_bow      => ".second"
  :oath             => ".seal"
  :empty_river      => "> .eyes"
}

fn drawn(tab: BrowserTab, within: Str) -> List<Ending> {
  Ending.all.filter(ending => tab.count(css("{within} .print {emblem(ending)}")) > 0)
}

test "each ending has its own picture in the gallery" {
  tab = after([])
  for ending in Ending.all {
    reload_with(tab, "\{\"endings\":[\"{ending.name}\"]}")
    tab.click("Endings 1/5")
    expect drawn(tab, ".gallery") == [ending]
  }
}
