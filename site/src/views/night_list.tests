import json
import test_tabs { css, open_tab, wait }
import ../helpers {
  after, choose_night, click_all, damage_notice, gracious, kappa_pile, night_result, night_score,
  on_night, open_save, reload_with, request_notes, retry_from_result, standings, store_save,
  stored_save, win_first_night, your_pile,
}
import ../rules/spring { Prize }

with test_tabs

test "three nights are open on a first visit, and a win opens just the fourth" {
  tab = after(["Spring nights"])
  expect tab.count(css(".night")) == 12
  expect tab.texts(css(".night:enabled > span > *")) == [
    "Night 1: The Thaw", "The blocked sluice", "Par 3 · No lantern",
    "Night 2: The First Ferry", "The great catfish", "Par 3 · No lantern",
    "Night 3: The New Foals", "Horses at the ford", "Par 5 · No lantern",
  ]
  tab.click("Close")
  win_first_night(tab)
  tab.click("Choose a night")
  expect tab.texts(css(".night small"))[0] == "Par 3 · Gold lantern · Won"
  expect tab.is_enabled("Night 4: No for an Answer") and tab.count(css(".night:enabled")) == 4
}

test "a night opens with its own lines, piles, basket and troubles" {
  tab = on_night(3, [])
  expect tab.texts(css(".voice-heading")) == ["Night 3: The New Foals"]
  expect tab.has_text(css(".voice-narrator"), "This spring’s foals")
  expect kappa_pile(tab) == ["Asking its name", "Horses at the ford"]
  expect your_pile(tab) == ["Its good evening"] and tab.count(css(".mossy")) == 0
  expect tab.texts(css(".courtesies .kind-gift b")) == ["Sake"]
  expect request_notes(tab) == ["Asked. Needs grateful mood"]
}

test "an old save's story and a night go on side by side, and starting over keeps spring" {
  set_time_limit(120s)

  tab = open_save(`{"moves":[{"offer":"bow"}],"endings":["oath"]}`)
  expect not tab.is_visible(damage_notice)
  win_first_night(tab)
  choose_night(tab, 2)
  tab.click("The great catfish")
  tab.reload()
  expect tab.is_visible("Night 2 of 12 · Par 3 · 4 things left to say")
    and not tab.is_visible(damage_notice)
  tab.click("Back to the story")
  tab.reload()
  expect kappa_pile(tab) == ["Your bow"] and tab.is_visible("Endings 1/5")
  expect tab.is_visible("Evening 1 of 4 · 6 things left to say")
  click_all(tab, ["Try again", "Start over"])
  expect kappa_pile(tab).is_empty()
  expect standings(tab)[..2] == ["Par 3 · Gold lantern", "Par 3 · No lantern · Under way"]
  choose_night(tab, 2)
  expect kappa_pile(tab) == ["The great catfish"]
}

test "trying again restarts the night, and starting another drops it" {
  tab = on_night(2, ["Gourd", "Try again"])
  expect kappa_pile(tab).is_empty()
    and tab.is_visible("Night 2 of 12 · Par 3 · 5 things left to say")
  tab.click("Gourd")
  choose_night(tab, 1)
  choose_night(tab, 2)
  expect kappa_pile(tab).is_empty() and tab.is_enabled("Gourd")
}

const warning = "Starting another night drops your attempt at night 1."

test "a lost night is still there after a look at the story, and can be stepped back into" {
  set_time_limit(120s)

  tab = on_night(1, ["Ask Grandmother", gracious, "The blocked sluice", "Question"])
  click_all(tab, ["Listen", "Listen", "Go home", "Leave", "Back to the story"])
  tab.reload()
  choose_night(tab, 1)
  expect night_result(tab) == ["The night is lost"]
  click_all(tab, ["Back to the story", "Spring nights"])
  expect tab.texts(css(".night small"))[0] == "Par 3 · No lantern · Lost"
  expect tab.texts(css(".tally")) == ["0 of 12 lanterns lit. {warning}"]
  click_all(tab, ["Night 1: The Thaw", "Take back"])
  expect tab.is_visible("Mood 8: warm") and your_pile(tab).size == 1
  expect tab.is_visible("Night 1 of 12 · Par 3 · 1 thing left to say")
  tab.press_in("Only a little, thank you.", "enter")
  tab.click("Go home")
  expect night_score(tab) == ["Paper lantern", "You won in 4 marks. Par is 3."]
}

test "so is a won night, which gets no warning, until you try it again" {
  set_time_limit(120s)

  tab = after([])
  win_first_night(tab)
  click_all(tab, ["Back to the story", "Spring nights"])
  expect tab.texts(css(".night small"))[..2] == ["Par 3 · Gold lantern · Won", "Par 3 · No lantern"]
  expect tab.texts(css(".tally")) == ["1 of 12 lanterns lit."]
  tab.click("Night 1: The Thaw")
  expect night_result(tab) == ["Gold lantern"]
  retry_from_result(tab)
  expect tab.is_visible("Night 1 of 12 · Par 3 · 4 things left to say")
    and tab.is_disabled("Take back")
  tab.click("Spring nights")
  expect tab.texts(css(".tally")) == ["1 of 12 lanterns lit. {warning}"]
}

test "a choice that was left open doesn't end an attempt that another tab has taken on" {
  (opener, choice) = each(("Go home", "Leave"), ("Spring nights", "Night 2: The First Ferry"))
  first = on_night(1, [opener])
  _ = after(["Bow"])
  wait(1s)
  first.click(choice)
  expect kappa_pile(first) == ["Your bow"]
}

test "a tab that slept changes no attempt that it hasn't seen, and is shown the newer one" {
  tab = on_night(1, [])
  attempt = `{"night":"passing_bow","moves":[],"has_asked":false,"is_set_aside":false}`
  elsewhere = `{"moves":[],"endings":[],"spring":{"attempt":` + attempt + `,"lanterns":[]}}`
  store_save(tab, elsewhere, is_heard: false)
  click_all(
    tab,
    each(
      ["Bow"],
      ["Ask Grandmother"],
      ["Try again"],
      ["Go home", "Leave"],
      ["Spring nights", "Night 3: The New Foals"],
    ),
  )
  expect stored_save(tab) == elsewhere and tab.is_enabled("Gourd")
}

test "a damaged night keeps the moves before the damage, and the lanterns that can be read" {
  moves = `[{"offer":"bow"},"dance","listen"]`
  attempt = `{"night":"warm_word","has_asked":false,"is_set_aside":false,"moves":` + moves + "}"
  lanterns = `["torch",{"night":"passing_bow","lantern":"gold"}]`
  tab = open_save(`{"spring":{"attempt":` + attempt + `,"lanterns":` + lanterns + "}}")
  expect tab.is_visible(damage_notice) and kappa_pile(tab) == ["Your bow"]
  tab.click("Listen")
  tab.reload()
  expect not tab.is_visible(damage_notice) and standings(tab)[1] == "Par 3 · Gold lantern"
}

// Only the saved list outlasts a change of rules, since the moves may then lead elsewhere.
test "a lantern that today's rules give to an old attempt is saved as soon as it's seen" {
  tab = open_tab("/")
  win_first_night(tab)
  won = stored_save(tab)
  unlit = won.replace(`{"night":"warm_word","lantern":"gold"}`, "")
  reload_with(tab, unlit)
  expect unlit != won and stored_save(tab) == won
}

test "the twelfth lantern earns a picture, which stays in the list and isn't an ending" {
  tab = open_tab("/")
  eleven = Night.all[1..].map(night => Prize { night, lantern: :paper })
  lanterns = json.encode(eleven + [Prize { night: :spill, lantern: :gold }])
  store_save(tab, `{"spring":{"lanterns":` + lanterns + "}}")
  tab.click("Spring nights")
  expect tab.is_visible("11 of 12 lanterns lit.") and tab.count(css(".keepsake")) == 0
  tab.click("Close")
  win_first_night(tab)
  expect tab.count(css(".homecoming .keepsake")) == 1
  click_all(tab, ["Back to the story", "Spring nights"])
  expect tab.count(css(".keepsake .paper")) == 12
  tab.click("Close")
  expect tab.is_visible("Endings 0/5")
}
