import test_tabs { BrowserTab, css, open_tab, wait }
import ./helpers {
  after, after_spill, bubble, click_all, gauges, gracious, kappa_pile, listen, on_night,
  request_notes, settled, your_pile,
}

with test_tabs

test "the kappa opens with a greeting, which you can answer once" {
  tab = open_tab("/")
  expect bubble(tab) == ["Good evening, dry person."]
  expect tab.texts(css(".pile h2")) == ["You owe 1", "The kappa owes nothing"]
  expect tab.is_disabled("Listen")
  tab.click(gracious)
  expect bubble(tab) == ["Oh! One that was properly brought up."]
  expect your_pile(tab).is_empty() and tab.is_visible("You have answered everything.")
}

test "the example in README.md runs as it's shown" {
  tab = open_tab("/")
  expect gauges(tab)[0] == "Mood 4: wary"
  tab.click(gracious)
  expect gauges(tab)[0] == "Mood 5: wary"
  tab.click("The blocked sluice")
  expect tab.is_visible("The blocked sluice: it will refuse.")
  tab.click("Cucumber")
  expect tab.is_visible("The blocked sluice: it will help.")
  tab.click("Listen")
  expect gauges(tab)[0] == "Mood 8: warm"
  tab.click("Listen")
  expect request_notes(tab) == ["Mended"]
}

test "courtesies pile up on both sides, and the kappa settles its own from the top" {
  tab = after(["The blocked sluice", "Praise", "Cucumber"])
  expect kappa_pile(tab) == ["Your cucumber", "Praise for its shell", "The blocked sluice"]
  expect your_pile(tab) == ["Asking of your family", "Its good evening"]
  expect tab.texts(css(".listen small")) == ["Next: Your cucumber"]
  expect request_notes(tab) == ["Asked. Needs warm, full dish"]
  listen(tab, 3)
  expect settled(tab)
    == ["Settled: Your cucumber", "Settled: Praise for its shell", "Settled: The blocked sluice"]
  expect your_pile(tab) == ["Its gift of a fish", "Asking of your family", "Its good evening"]
  expect request_notes(tab) == ["Mended"]
  expect tab.count(css(".paddies.watered")) == 1
}

test "a request on top of the pile is refused, with the reason, and can be made again" {
  tab = after(["Cucumber", "The blocked sluice", "Listen"])
  expect bubble(tab) == ["I regret that I lift boulders only for people I have warmed to."]
  expect tab.count(css(".paddies.watered")) == 0
  tab.click("The blocked sluice")
  expect bubble(tab).first() == "I had not finished."
}

test "the drawing follows the kappa's mood and water" {
  tab = after(["Bow", "Bow", "Bow", "Bow", "Bow"])
  expect tab.count(css(".kappa.mood-wary")) == 1
  expect tab.attribute(css(".pool"), "rx") == "39"
  click_all(tab, ["Listen", "Listen", "That is not why I came.", "Listen"])
  expect tab.count(css(".kappa.mood-cross")) == 1

  // Four ninths of the water make a pool two thirds as wide.
  expect tab.attribute(css(".pool"), "rx") == "26"
}

test "a spill leaves just two choices" {
  tab = after_spill()
  expect tab.count(css(".pool")) == 0
  expect tab.texts(css(".controls button b")) == ["Refill the dish", "Bargain"]
  click_all(tab, ["Refill the dish", "Listen"])
  expect bubble(tab) == ["After what you did for me? It is done already."]
}

test "a double click doesn't answer the courtesy underneath as well" {
  tab = after(["Bow", "Bow", "Bow"])
  tab.double_click("Well, thank you. And yours?")
  expect your_pile(tab) == ["Its good evening"]
}

test "a double click that spills the dish doesn't strike a bargain as well" {
  tab = after([gracious, "Bow", "Bow", "Bow", "Cucumber"])
  listen(tab, 3)
  tab.double_click("Listen")
  expect tab.is_visible("The dish is dry")
}

test "a double click on a refill doesn't pay the courtesy that appears under it" {
  tab = after_spill()
  tab.resize(1280, 1400)
  tab.double_click("Refill the dish")
  expect kappa_pile(tab) == ["The blocked sluice"] and tab.is_visible("Mood 10: grateful")
}

test "a double click bows twice, and listens twice" {
  tab = after(["Praise"])
  tab.double_click("Bow")
  expect kappa_pile(tab) == ["Your bow", "Your bow", "Praise for its shell"]
  tab.double_click("Listen")
  expect kappa_pile(tab) == ["Praise for its shell"]
}

test "a gift that's been given says so" {
  tab = after(["Cucumber"])
  expect tab.is_disabled("Cucumber")
    and tab.texts(css(".courtesies .kind-gift small")) == ["none left"]
}

test "the first screen says what to do, and the rules are a click away" {
  tab = open_tab("/")
  expect tab.has_text(css(".advice"), "ask about the blocked sluice")
  tab.click("How to play")
  expect tab.is_visible("The newest comes first") and tab.is_visible("Winning a night")
  expect tab.has_text(css(".rules"), "“Take back” undoes your latest move")
  tab.press("escape")
  expect not tab.is_visible("The newest comes first")
}

test "the sound is off until it's asked for, and the game goes on with it" {
  tab = open_tab("/")
  expect tab.attribute("Sound", "aria-pressed") == "false"
  click_all(tab, ["Sound", "Bow", "Listen"])
  expect tab.attribute("Sound", "aria-pressed") == "true"
  expect bubble(tab) == ["The honor is mine."]
}

test "the page fits a phone, even with a tall pile" {
  tab = after(["The blocked sluice", "Question", "Question", "Praise", "Praise", "Apology", "Bow"])
  tab.resize(each(340, 800), 700)
  expect not tab.overflows_horizontally(css("html"))
}

// Whether all of `part` is in the open dialog's frame, without scrolling.
fn dialog_shows(tab: BrowserTab, part: Str) -> Bool {
  frame = tab.bounding_box(css("dialog"))
  box = tab.bounding_box(css("dialog {part}"))
  frame.y <= box.y and box.y + box.height <= frame.y + frame.height
}

test "on a small screen, every dialog opens with its heading and its focus in sight" {
  set_time_limit(120s)

  tab = after(["Bow", "Bow", "Bow"])
  (width, height) = each((340, 480), (640, 320))
  tab.resize(width, height)
  for opener in ["Spring nights", "How to play", "Endings 0/5", "Try again", "Go home", "Leave"] {
    tab.click(opener)
    wait(500ms)
    expect dialog_shows(tab, "h2") and dialog_shows(tab, ":focus")
    if opener != "Go home" { tab.press("escape") }
  }
}

test "clicking at random never breaks the page" {
  set_time_limit(120s)

  open_tab("/").run_random_steps(80)
}

test "nor does it on a spring night, which fits a phone too" {
  set_time_limit(120s)

  tab = on_night(3, ["Ask Grandmother"])
  tab.resize(340, 700)
  expect not tab.overflows_horizontally(css("html"))
  tab.run_random_steps(40)
}
