import test_tabs { css }
import ../helpers {
  after, click_all, dialog_text, gracious, has_dialog, listen, mercy_notes, night_score, on_night,
  request_notes, retry_from_result, standings, win_first_night,
}

with test_tabs

test "a win shows its marks, its par and its lantern, and a worse one leaves the best" {
  tab = after([])
  win_first_night(tab)
  expect night_score(tab) == ["Gold lantern", "You won in 3 marks. Par is 3."]
  expect tab.count(css(".prize.gold")) == 1
  before = standings(tab)
  retry_from_result(tab)
  click_all(tab, [gracious, "The blocked sluice", "Question", "Listen", "Listen"])
  click_all(tab, ["Only a little, thank you.", "Go home"])
  expect night_score(tab) == ["Paper lantern", "You won in 4 marks. Par is 3."]
  expect tab.count(css(".prize.gold")) == 0 and standings(tab) == before
}

test "one debt loses the night, after a warning, and the kappa recalls it" {
  tab = on_night(1, [gracious, "The blocked sluice", "Question", "Listen", "Listen"])
  tab.click("Go home")
  expect dialog_text(tab) == ["You would not win. You still owe 1 answer."]
  tab.click("Leave")
  expect tab.texts(css("#homecoming, .reasons li"))
    == ["The night is lost", "You still owe 1 answer."]
  expect tab.texts(css(".remembered li")) == ["Tonight, I asked if it hurts to be dry."]
  retry_from_result(tab)
  expect tab.is_visible("Mood 5: wary") and tab.count(css(".voice-memory")) == 0
  expect standings(tab)[3] == "Par 5 · No lantern · Closed"
}

test "the list returns to a lost night's result, until another night takes its place" {
  tab = on_night(1, [gracious, "Go home", "Leave"])
  lost: List<Text> = [
    "The night is lost",
    "The blocked sluice: not mended.",
    "You left nothing unanswered. I checked twice.",
  ]
  expect tab.texts(css("#homecoming, .reasons li, .remembered q")) == lost
  click_all(tab, ["Choose a night", "Night 1: The Thaw"])
  expect not has_dialog(tab)
  expect tab.texts(css("#homecoming, .reasons li, .remembered q")) == lost
  click_all(tab, ["Choose a night", "Night 2: The First Ferry"])
  expect standings(tab)[..2] == ["Par 3 · No lantern", "Par 3 · No lantern · Under way"]
}

test "a bargain mends the ford and loses the night, but earns no ending" {
  tab = on_night(3, [gracious, "Bow", "Sake"])
  expect tab.is_visible("Mood 7: warm")
  listen(tab, 2)
  expect mercy_notes(tab) == [
    "It will be grateful. It will grant the next request that it reaches tonight: horses at the ford.",
    "It must grant all your requests tonight: horses at the ford. It will bear a grudge, and you will lose the night.",
  ]
  click_all(tab, ["Bargain", "Listen", "Listen"])
  expect request_notes(tab) == ["Mended"]
  click_all(tab, ["Go home", "Leave"])
  expect tab.texts(css(".reasons li"))
    == ["You made a bargain.", "Its mood is 0, which is below 4."]
  tab.reload()
  expect tab.is_visible("The night is lost") and tab.is_visible("Endings 0/5")
}
