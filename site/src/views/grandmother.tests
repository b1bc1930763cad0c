import test_tabs { BrowserTab, css, wait }
import ../helpers {
  after, choose_night, click_all, dialog_text, gracious, her_words, listen, night_result, on_night,
  open_at, retry_from_result, stored_save,
}
import ../rules/stories { last_evening }

with test_tabs

const second_night: List<Str> = [
  "The great catfish",
  "Gourd",
  "Listen",
  "Listen",
  "Listen",
  gracious,
  "Go home",
]

fn ask(tab: BrowserTab) -> List<Text> {
  tab.click("Ask Grandmother")
  her_words(tab)
}

fn way(step: Str, marks: Int) -> List<Text> {
  ["{step} That way wins, with {marks} marks burned in all."]
}

test "she leads you through the second night, a move each time that she's asked, for paper" {
  tab = on_night(2, [])
  steps = [
    "Choose ‘The great catfish’.",
    "Choose ‘Gourd’.",
    "Listen.",
    "Listen.",
    "Listen.",
    "Answer graciously: ‘Good evening to you.’",
    "Go home.",
  ]
  for at, step in steps {
    expect her_words(tab).is_empty()
    expect ask(tab) == way(step, 3) and ask(tab) == way(step, 3)
    tab.click(second_night[at])
  }

  expect night_result(tab) == ["Paper lantern"]
}

test "a reload doesn't forget that you asked, but a fresh attempt does" {
  tab = on_night(2, ["Ask Grandmother"])
  tab.reload()
  click_all(tab, second_night)
  expect night_result(tab) == ["Paper lantern"]
  retry_from_result(tab)
  click_all(tab, second_night)
  expect night_result(tab) == ["Gold lantern"]
}

test "the save says that you asked, under the name that old saves have for it" {
  tab = on_night(2, ["Bow", "Ask Grandmother"])
  attempt =
    `{"night":"passing_bow","moves":[{"offer":"bow"}],"has_asked":true,"is_set_aside":false}`
  expect stored_save(tab)
    == `{"moves":[],"endings":[],"spring":{"attempt":` + attempt + `,"lanterns":[]}}`
}

test "asking in another tab counts, and a restart there silences her here" {
  first = on_night(2, ["Ask Grandmother"])
  second = after(["Try again"])
  wait(1s)
  expect her_words(first).is_empty()
  second.click("Ask Grandmother")
  wait(1s)
  click_all(first, second_night)
  expect night_result(first) == ["Paper lantern"]
}

test "she mends a cross parting with an apology" {
  tab = on_night(2, second_night[..5])
  click_all(tab, ["Yes, yes.", "Go home"])
  expect dialog_text(tab) == ["You would not win. Its mood is 2, which is below 4."]
  tab.click("Stay")
  expect ask(tab) == way("Choose ‘Apology’.", 4)
}

test "she knows that a night is lost while there's still incense" {
  tab = on_night(1, ["Yes, yes."])
  expect ask(tab) == way("Choose ‘The blocked sluice’.", 4)
  tab.click("Bow")
  expect ask(tab) == ["This night can’t be won now, child. Try again."]
  expect tab.is_visible("Night 1 of 12 · Par 3 · 2 things left to say")
}

test "over a dry dish she names the refill, which wins, and gives up after a bargain" {
  to_spill = [gracious, "Bow", "Sake", "Listen", "Listen"]
  tab = on_night(3, to_spill)
  tab.click("Bargain")
  expect ask(tab) == ["This night can’t be won now, child. Try again."]
  tab.click("Try again")
  click_all(tab, to_spill)
  expect ask(tab) == way("Refill the dish.", 5)
  click_all(tab, ["Refill the dish", "Listen", "Listen", "Only a little, thank you."])
  click_all(tab, ["It was only water.", "Go home"])
  expect tab.is_visible("You won in 5 marks. Par is 5.")
}

test "on the last evening she counts down to a stop that lies beyond a spill" {
  tab = open_at(last_evening)
  click_all(tab, ["The blocked sluice", "Gourd", "Question", "The miller’s arm"])
  click_all(tab, ["Bow", "Bow", "Sake", "Question"])
  expect her_words(tab) == ["Listen five times, refilling at any spill, and stop there."]
  listen(tab, 4)
  tab.click("Refill the dish")
  expect her_words(tab) == ["Listen once, and stop there."]
  tab.click("Listen")
  expect tab.texts(css(".mended b")) == ["The miller’s arm"]
  expect tab.is_visible("Mood 9: warm") and tab.is_visible("You owe 3")
}

test "she leaves a dry dish to you, and then says to ask, whichever you chose" {
  tab = after([gracious, "Bow", "Bow", "Bow", "Cucumber"])
  listen(tab, 4)
  expect her_words(tab) == ["Anyone can be polite to the strong. Now we shall see."]
  tab.click("Refill the dish")
  expect her_words(tab) == ["It can’t refuse you now. Ask!"]
  click_all(tab, ["Take back", "Bargain"])
  expect her_words(tab) == ["It can’t refuse you now. Ask!"]
}

test "her words outlast a move that's taken back in the story, but not a reload" {
  tab = on_night(2, ["The great catfish"])
  expect ask(tab) == way("Choose ‘Gourd’.", 3)
  click_all(tab, ["Back to the story", "Bow", "Take back"])
  choose_night(tab, 2)
  expect her_words(tab) == way("Choose ‘Gourd’.", 3)
  tab.reload()
  expect tab.is_visible("You have asked, so a win will light a paper lantern.")
}
