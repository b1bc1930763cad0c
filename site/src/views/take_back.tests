// What "Take back" undoes. take_back_presses.tests has where a finger or a pointer lands.
import test_tabs { css, wait }
import ../helpers {
  after, after_spill, choose_night, click_all, conversation, gauges, gracious, has_dialog,
  her_words, kappa_pile, night_score, on_night, open_at, progress, request_notes, save_of,
  skip_to_next_evening, standings, store_save, win_first_night, your_pile,
}

with test_tabs

test "a gift that's taken back is in the basket again, and was never mentioned" {
  tab = after([])
  opening = conversation(tab)
  expect tab.is_disabled("Take back")
  tab.click("Cucumber")
  expect progress(tab) == ["Evening 1 of 4 · 6 things left to say"] and conversation(tab) != opening
  tab.click("Take back")
  expect progress(tab) == ["Evening 1 of 4 · 7 things left to say"] and conversation(tab) == opening
  expect kappa_pile(tab).is_empty() and tab.is_enabled("Cucumber") and tab.is_disabled("Take back")
}

test "cutting in and an interruption go with the move, and come again with it" {
  tab = after(["Bow", "Bow", "Listen", "Praise"])
  interrupted: List<Text> = ["Asking of your family", "Its good evening"]
  expect gauges(tab)[0] == "Mood 3: cross" and your_pile(tab) == interrupted
  tab.click("Take back")
  expect gauges(tab) == ["Mood 4: wary", "Water 7: full"]
  expect progress(tab) == ["Evening 1 of 4 · 5 things left to say"]
  expect your_pile(tab) == ["Its good evening"] and kappa_pile(tab) == ["Your bow"]
  tab.click("Praise")
  expect gauges(tab)[0] == "Mood 3: cross" and your_pile(tab) == interrupted
}

test "a favor and a dive stay taken back after a reload, and the presses go on to the opening" {
  tab = after([gracious, "The blocked sluice", "Cucumber", "Listen", "Listen"])
  expect request_notes(tab) == ["Mended"] and gauges(tab)[1] == "Water 9: full"
  tab.click("Take back")
  tab.reload()
  expect request_notes(tab) == ["Asked. Needs warm, full dish"]
  expect kappa_pile(tab) == ["The blocked sluice"] and your_pile(tab).size == 2
  expect gauges(tab) == ["Mood 8: warm", "Water 8: full"]
  for _ in 0..4 { tab.click("Take back") }

  expect tab.is_disabled("Take back") and progress(tab) == ["Evening 1 of 4 · 7 things left to say"]
}

test "a bargain can be taken back for a refill" {
  tab = after_spill()
  click_all(tab, ["Bargain", "Take back"])
  expect tab.is_visible("The dish is dry") and tab.is_enabled("Bargain")
  click_all(tab, ["Refill the dish", "Listen"])
  expect request_notes(tab) == ["Mended"]
  expect gauges(tab)[0] == "Mood 9: warm" and your_pile(tab).size == 3
}

test "so can the spill itself" {
  tab = after_spill()
  tab.click("Take back")
  expect gauges(tab)[1] == "Water 2: low" and kappa_pile(tab) == ["Your bow", "The blocked sluice"]
}

test "stepping back through an evening's start opens no dialog, but going home again does" {
  tab = after(["Bow"])
  skip_to_next_evening(tab)
  click_all(tab, ["Observe: so am I.", "Take back"])
  expect progress(tab) == ["Evening 2 of 4 · 8 things left to say"] and tab.is_visible("Sake")
  expect gauges(tab)[0] == "Mood 3: cross" and not has_dialog(tab)
  tab.click("Take back")
  expect progress(tab) == ["Evening 1 of 4 · 6 things left to say"] and not tab.is_visible("Sake")
  expect gauges(tab)[0] == "Mood 4: wary"
  click_all(tab, [gracious, "Go home", "Leave"])
  expect tab.texts(css(".arrival q")) == ["You left nothing unanswered. I checked twice."]
  tab.click("Kneel by the river")
  expect gauges(tab)[0] == "Mood 5: wary"
}

test "after stepping back to an evening's start, a redo of it still opens its dialog" {
  tab = after([])
  skip_to_next_evening(tab)
  click_all(tab, ["Bow", "Take back", "Bow", "Try again", "Redo this evening"])
  expect tab.is_visible("Kneel by the river")
}

test "so does coming back from a night, though just a look at the list doesn't" {
  tab = after([])
  skip_to_next_evening(tab)
  click_all(tab, ["Bow", "Take back"])
  expect not has_dialog(tab)
  click_all(tab, ["Spring nights", "Close"])
  expect not has_dialog(tab)
  choose_night(tab, 1)
  tab.click("Back to the story")
  expect tab.texts(css(".arrival h2, .arrival li"))
    == ["The second evening", "On the first evening, I wished you good evening."]
}

test "a visitor leaves with the move, and its mark doesn't count against par" {
  tab = on_night(2, ["The great catfish", "Bow"])
  expect kappa_pile(tab).size == 3 and tab.count(css(".boat")) == 1
  tab.click("Take back")
  expect kappa_pile(tab) == ["The great catfish"] and tab.count(css(".boat")) == 0
  expect progress(tab) == ["Night 2 of 12 · Par 3 · 4 things left to say"]
  click_all(tab, ["Gourd", "Listen", "Listen", "Listen", gracious, "Go home"])
  expect night_score(tab) == ["Gold lantern", "You won in 3 marks. Par is 3."]
}

test "on a phone it has its name, and a night's presses stop at that night's opening" {
  tab = after([])
  tab.resize(390, 800)
  tab.click("Bow")
  choose_night(tab, 3)
  expect tab.texts(css(".evening-bar button:disabled")) == ["Take back"]
  expect kappa_pile(tab).size == 2
  click_all(tab, ["Bow", "Take back"])
  expect kappa_pile(tab).size == 2 and tab.is_disabled("Take back")
  expect progress(tab) == ["Night 3 of 12 · Par 5 · 6 things left to say"]
  tab.click("Back to the story")
  expect kappa_pile(tab) == ["Your bow"]
}

test "a double click takes back two moves" {
  tab = after(["Praise", "Bow", "Question"])
  tab.double_click("Take back")
  expect kappa_pile(tab) == ["Praise for its shell"]
}

test "two tabs that both press it take back only the move that they both showed" {
  first = after(["Praise", "Bow"])
  store_save(first, save_of([:offer(:compliment)]), is_heard: false)
  first.click("Take back")
  expect kappa_pile(first) == ["Praise for its shell"]
  second = after(["Take back"])
  wait(1s)
  expect kappa_pile(first).is_empty() and kappa_pile(second).is_empty()
}

test "Grandmother's words show only where you asked for them, and the asking stands" {
  tab = on_night(2, ["The great catfish", "Ask Grandmother"])
  words = her_words(tab)
  click_all(tab, ["Bow", "Take back"])
  expect words.size == 1 and her_words(tab) == words
  for label in ["Take back", "The great catfish"] {
    tab.click(label)
    expect tab.is_visible("You have asked, so a win will light a paper lantern.")
  }
}

test "a night that's lost can be stepped back into, and won" {
  tab = on_night(1, [gracious, "The blocked sluice", "Question", "Listen", "Listen"])
  click_all(tab, ["Go home", "Leave"])
  expect tab.is_visible("The night is lost")
  tab.click("Take back")
  expect progress(tab) == ["Night 1 of 12 · Par 3 · 1 thing left to say"]
  expect gauges(tab)[0] == "Mood 8: warm" and your_pile(tab).size == 1
  click_all(tab, ["Only a little, thank you.", "Go home"])
  expect night_score(tab) == ["Paper lantern", "You won in 4 marks. Par is 3."]
}

test "a win that's taken back leaves its lantern, and the night that it opened" {
  tab = after([])
  win_first_night(tab)
  tab.click("Take back")
  expect tab.is_visible("Go home") and tab.is_focused("Take back")
  tab.reload()
  listed = standings(tab)
  expect listed[0] == "Par 3 · Gold lantern · Under way" and listed[3] == "Par 5 · No lantern"
}

test "a farewell that's taken back leaves its ending, and the keyboard can keep pressing" {
  tab = open_at([:go_home, :go_home, :go_home, :go_home])
  expect tab.is_visible("The Empty Rock")
  tab.click("Take back")
  for (evening, marks) in [(4, 10), (3, 9), (2, 8)] {
    expect progress(tab) == ["Evening {evening} of 4 · {marks} things left to say"]
    expect not has_dialog(tab) and tab.is_focused("Take back")
    tab.press("enter")
  }

  expect tab.is_disabled("Take back") and tab.is_visible("Endings 1/5")
}

test "going home can be taken back from the next evening's dialog, which starts on kneeling" {
  tab = after(["Bow", "Go home", "Leave"])
  expect tab.is_focused("Kneel by the river")
  tab.click("Take back")
  expect progress(tab) == ["Evening 1 of 4 · 6 things left to say"]
  expect not has_dialog(tab) and tab.is_focused("Take back")
}
