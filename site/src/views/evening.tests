import test_tabs { css }
import ../helpers {
  after, click_all, dialog_text, kappa_pile, open_at, recalled, request_notes, save_of,
  skip_to_next_evening, store_save, your_pile,
}
import ../rules/stories { last_evening, listens, offers }

with test_tabs

test "each meeting recalls just what's still unanswered, with the evening that it's from" {
  tab = after(["Cucumber", "Listen", "Bow", "Bow", "Well, thank you. And yours?", "Go home"])
  expect tab.is_visible(
    "You still owe 2 answers, and each will cost 1 mood. The kappa still owes 2 replies. The incense is still burning."
  )
  tab.click("Leave")
  first: List<Text> = [
    "On the first evening, I wished you good evening.",
    "On the first evening, I offered you a sweetfish.",
  ]
  expect tab.texts(css(".arrival q")) == ["You left 2 courtesies unanswered."]
  expect recalled(tab) == first
  tab.click("Kneel by the river")
  expect tab.texts(css(".voice-memory")) == first
  expect your_pile(tab) == ["Its wave", "Its gift of a fish", "Its good evening"]
  expect tab.count(css(".mossy")) == 4

  click_all(tab, [
    "I can see that.",
    "It has a bite out of it.",
    "Bow",
    "Bow",
    "Bow",
    "Go home",
    "Leave",
  ])
  expect recalled(tab) == [
    "On the first evening, I wished you good evening.",
    "On the second evening, I apologized for your sandal.",
  ]
}

test "you're warned before you leave even one courtesy unanswered" {
  tab = after(["Bow", "Go home"])
  expect tab.is_visible(
    "You still owe 1 answer, and each will cost 1 mood. The kappa still owes 1 reply. The incense is still burning."
  )
}

test "nothing is recalled if everything was answered" {
  tab = after(["Yes, yes.", "Go home", "Leave"])
  expect tab.texts(css(".arrival q")) == ["You left nothing unanswered. I checked twice."]
  expect tab.count(css(".arrival li")) == 0
}

test "speaking burns incense, and listening or thinking of leaving doesn't" {
  tab = after(["Bow", "Listen", "Yes, yes.", "Go home", "Stay"])
  expect tab.is_visible("Evening 1 of 4 · 5 things left to say")
  expect tab.count(css(".unburned")) == 5 and tab.count(css(".ash")) == 2
  click_all(tab, ["Bow", "Bow", "Bow", "Bow", "Bow"])
  expect tab.is_disabled("Bow") and tab.is_enabled("Listen")
}

test "a visitor comes when the page said that they would" {
  tab = after([])
  skip_to_next_evening(tab)
  tab.click("Sake")
  expect tab.is_visible("After 2 more, the ferryman will bow to it.")
  click_all(tab, ["Apology", "Question"])
  expect kappa_pile(tab) == ["The ferryman’s bow", "Asking its name", "Your apology", "Your sake"]
  expect tab.is_visible("After 2 more, the kappa will interrupt.")
}

test "each evening has its own heading, and adds a trouble and a gift" {
  tab = after([])
  for _ in 0..3 { skip_to_next_evening(tab) }
  expect tab.texts(css(".voice-heading"))
    == ["The first evening", "The second evening", "The third evening", "The fourth evening"]
  expect request_notes(tab) == [
    "Needs warm, full dish",
    "Needs warm, low dish",
    "Needs cross, half dish",
    "Needs grateful mood",
  ]
  expect tab.texts(css(".courtesies .kind-gift b")) == ["Cucumber ×2", "Sake", "Gourd"]
}

test "an evening opens at its news on a phone, however much the kappa remembers" {
  tab = after([])
  tab.resize(360, 560)
  for _ in 0..2 {
    click_all(tab, ["Bow", "Bow", "Bow"])
    skip_to_next_evening(tab)
  }

  click_all(tab, ["Bow", "Bow", "Go home", "Leave"])
  expect tab.count(css(".arrival li")) == 5
  expect tab.bounding_box(css(".arrival h2")).y >= tab.bounding_box(css("dialog")).y
}

test "the farewell says whether you'd part friends, without naming the ending" {
  (heard, detail, ending) = each(
    (
      0,
      "You would part friends. You still owe 1 answer, and each will cost 1 mood. The kappa still owes 10 replies.",
      "The Endless Bow",
    ),
    (
      10,
      "You would not part friends. You still owe 10 answers, and each will cost 1 mood.",
      "The Empty Rock",
    ),
  )
  tab = open_at(last_evening + offers(9, :apology) + listens(heard))
  tab.click("Say farewell")
  expect dialog_text(tab) == [detail]
  tab.click("Leave")
  expect tab.is_visible(ending)
}

test "with no loose ends, the farewell asks first just if it would end in a grudge" {
  all_heard = last_evening + offers(6, :compliment) + listens(7)
  all_answered = all_heard + [:answer(:blunt), :answer(:blunt)]
  tab = open_at(all_answered + [:offer(:compliment), :listen])
  tab.click("Say farewell")
  expect tab.is_visible("Fish at the Door")

  // The gourd makes it cross, and then it scoffs at the praise.
  soured = last_evening + offers(7, :compliment) + [:answer(:blunt), :offer(:gift(:gourd))]
  store_save(tab, save_of(soured + listens(9)))
  tab.click("Say farewell")
  expect dialog_text(tab) == ["You would not part friends."]
}
