import test_tabs { BrowserTab, css }
import ../helpers {
  after, gauges, gracious, her_words, listen, on_night, open_at, skip_to_next_evening, your_pile,
}
import ../rules/stories { last_evening, offers }
import ../words/troubles { tale }

with test_tabs

test "the chart plots the pile from the top down, and the kappa follows it" {
  tab = after(["The blocked sluice", "Bow", "Cucumber"])
  expect gauges(tab) == ["Mood 4: wary", "Water 9: full"]

  // The cucumber leads to mood 7 and water 8, and the bow to water 5, where the request is heard.
  expect tab.attribute(css(".course"), "points") == "302,122 302,122 276,68 198,68 198,68"
  expect tab.texts(css("figcaption b")) == ["The blocked sluice: it will refuse."]
  listen(tab, 2)
  expect gauges(tab) == ["Mood 7: warm", "Water 5: half"]
}

test "pointing at a courtesy shows where it would lead, until it's paid" {
  tab = after(["The blocked sluice", "Question"])
  tab.hover("Cucumber")
  expect tab.is_visible("The blocked sluice: it will help.") and tab.count(css(".stop")) == 3
  tab.hover("Go home")
  expect tab.is_visible("The blocked sluice: it will refuse.") and tab.count(css(".stop")) == 2
  tab.click("Praise")
  expect tab.count(css(".stop")) == 3
}

test "pointing at an answer shows where it would lead, and settles nothing" {
  tab = after(["The blocked sluice", "Question"])
  tab.hover(gracious)
  expect tab.texts(css("figcaption b")) == ["The blocked sluice: it will help."]
  expect your_pile(tab) == ["Its good evening"]
}

test "the chart warns of a spill" {
  tab = after([gracious, "The blocked sluice", "Bow", "Bow", "Bow", "Cucumber"])
  expect tab.texts(css("figcaption b")) == ["It will spill!"]
}

test "the chart shows no dive or debts beyond a spill" {
  tab = open_at([Move.answer(:gracious)] + offers(each(3, 5), :bow) + offers(1, :gift(:cucumber)))
  expect tab.texts(css("figcaption > *")) == ["It will spill!"] and tab.count(css(".dive")) == 0
}

test "the dive is the chart's last leg, and is on the button of a courtesy that it would follow" {
  tab = after([])
  expect tab.attribute("Bow", "aria-description") == "−2 water, then fills its dish"
  tab.click("Bow")
  expect tab.attribute("Bow", "aria-description") == "−2 water"
  tab.click("Bow")

  // The stops are at water 7 and 5, and the dive goes on to 9, all at mood 4.
  expect tab.attribute(css(".course"), "points") == "302,122 302,122 250,122 198,122"
  expect tab.count(css(".stop")) == 2 and tab.count(css(".dive")) == 1
  expect tab.attribute(css(".dive path"), "d") == "M198,122 Q250,146 302,122"
  expect tab.texts(css("figcaption > *"))
    == ["It will end up wary.", "It will then dive and fill its dish.", "You would owe 1 answer."]
  listen(tab, 2)
  expect tab.is_visible("Water 9: full") and tab.count(css(".dive")) == 0
}

test "each trouble is marked where the kappa will help, until it's mended" {
  tab = after(["The blocked sluice", "Cucumber"])
  expect tab.attribute(css(".goal rect"), "x") == "237"
    and tab.attribute(css(".goal rect"), "y") == "23"
  listen(tab, 2)
  skip_to_next_evening(tab)
  expect tab.texts(css(".goal text")) == ["arm"]
  expect tab.attribute(css(".goal rect"), "x") == "81"
}

test "each button says what it would do in the kappa's present state" {
  tab = after([])
  expect tab.texts(css(".answers small")) == ["+1 mood", "−1 mood"]
  expect tab.texts(css(".courtesies small")) == [
    "−2 water, then fills its dish",
    "+1 mood",
    "+2 mood, +1 owed",
    "+1 mood, −1 water, +1 owed, then fills its dish",
    "+3 mood, −1 water, +1 owed, then fills its dish",
  ]
  tab.click("Yes, yes.")
  expect tab.texts(css(".courtesies small"))
    == ["−1 water, then fills its dish", "−1 mood", "no change", "+3 mood", "+2 mood"]
}

test "with no request on the pile, the chart gives the mood after the last reply" {
  tab = after(["Cucumber", "Bow"])
  expect tab.texts(css("figcaption b")) == ["It will end up warm."]
}

test "a pile that ends up warm can still leave you owing too much to part friends" {
  tab = open_at(last_evening + offers(9, :apology))
  expect tab.texts(css("figcaption > *")) == [
    "It will end up warm.",
    "It will then dive and fill its dish.",
    "You would owe 10 answers.",
    "You would not part friends.",
  ]
  expect her_words(tab) == ["Listening on would cost the friendship. Leave now."]
}

test "so can a pile that mends a trouble" {
  tab = open_at(last_evening + offers(1, :request(:arm)) + offers(8, :apology))
  expect tab.texts(css("figcaption > *")) == [
    "The miller’s arm: it will help.",
    "It will then dive and fill its dish.",
    "You would owe 9 answers.",
    "You would not part friends.",
  ]
}

test "the chart says if you'd part friends in spite of your debts" {
  tab = open_at(last_evening + offers(9, :compliment))
  expect tab.texts(css("figcaption > *"))
    == ["It will end up warm.", "You would owe 2 answers.", "You would part friends."]
  expect tab.count(css(".dive")) == 0
}

test "the dive, the debts and the parting follow the courtesy that you point at" {
  tab = open_at(last_evening)
  expect tab.texts(css("figcaption > *")) == ["It has nothing to answer."]
  tab.hover("Praise")
  expect tab.texts(css("figcaption span"))
    == ["You would owe 0 answers.", "You would part friends."]
  expect tab.count(css(".dive")) == 0
  tab.hover("Gourd")
  expect tab.texts(css("figcaption span")).last() == "You would not part friends."
  expect tab.count(css(".dive")) == 1
}

test "in spring the chart says whether you'd win" {
  (sweetener, debts, outcome) = each(
    ("Praise", "You would owe 0 answers.", "You would win."),
    ("Question", "You would owe 1 answer.", "You would not win."),
  )
  tab = on_night(1, [gracious, "The blocked sluice", sweetener])
  expect tab.texts(css("figcaption > *")) == ["The blocked sluice: it will help.", debts, outcome]
}

fn strip(tab: BrowserTab) -> List<Text> { tab.texts(css(".strip span, .strip b")) }

// Scrolls a phone so that `button` is just in view at the bottom, and then just under the strip.
fn check_strip_beside(tab: BrowserTab, button: Str) {
  for top in [800.0 - tab.bounding_box(button).height, 112.0] {
    tab.scroll_by(css("html"), 0.0, tab.bounding_box(button).y - top)
    box = tab.bounding_box(button)
    frame = tab.bounding_box(css(".strip"))
    expect 0.0 <= frame.y and frame.y + frame.height <= box.y and box.y < top + 1.0
  }
}

test "on a phone, the mood, the water and the verdict stay in sight above each button" {
  set_time_limit(120s)

  tab = if each(true, false) { after(["Bow", "Bow"]) } else { on_night(1, ["Bow", "Bow"]) }
  expect not tab.is_visible(css(".strip"))
  tab.resize(390, 800)
  for button in ["Go home", "Listen", "Yes, yes.", "Apology", "The blocked sluice"] {
    check_strip_beside(tab, button)
  }
}

test "the strip says what the chart does, and leaves the button free to be tapped" {
  tab = after([])
  tab.resize(390, 800)
  for _ in 0..2 { tab.tap("Bow") }
  check_strip_beside(tab, "The blocked sluice")
  expect strip(tab)
    == ["Mood 4: wary", "Water 9: full", "It will end up wary.", "You would owe 1 answer."]
  tab.tap("The blocked sluice")
  expect strip(tab)[2] == "The blocked sluice: it will refuse."
}

test "the strip keeps its height, even with a verdict on all four troubles" {
  tab = open_at(last_evening)
  tab.resize(390, 800)
  height = tab.bounding_box(css(".strip")).height
  for trouble in Trouble.all { tab.tap(tale(trouble).title) }
  expect strip(tab).last() == "You would part friends."
  expect tab.bounding_box(css(".strip")).height.round() == height.round()
  check_strip_beside(tab, "Listen")
}
