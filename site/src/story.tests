import test_tabs { css, open_tab, wait }
import ./helpers {
  after, after_spill, click_all, damage_notice, has_dialog, kappa_pile, on_night, open_save,
  recalled, reload_with, save_of, settled, skip_to_next_evening, skip_to_the_end, store_save,
  stored_save, your_pile,
}
import ./rules/stories { listens, offers }

with test_tabs

test "the kappa remembers after a reload" {
  tab = after(["Cucumber", "Listen", "Praise"])
  tab.reload()
  expect kappa_pile(tab) == ["Praise for its shell"]
  click_all(tab, ["Go home", "Leave"])
  tab.reload()
  expect recalled(tab) == [
    "On the first evening, I wished you good evening.",
    "On the first evening, I offered you a sweetfish.",
  ]
}

test "a reload doesn't refill the dish" {
  tab = after_spill()
  tab.reload()
  expect tab.is_visible("The dish is dry")
}

test "two tabs that both go home use up only one evening" {
  first = after(["Go home"])
  second = after(["Go home"])
  first.click("Leave")
  wait(1s)
  click_all(second, ["Kneel by the river", "Leave"])
  expect second.is_visible("Evening 2 of 4 · 8 things left to say")
}

test "a save that was tampered with can't settle a courtesy twice" {
  tab = open_save(`{"moves":[{"offer":"bow"},"listen","listen"]}`)
  expect settled(tab) == ["Settled: Your bow"]
  expect not tab.is_visible(damage_notice)
}

test "a save that can't be read gives way to a new story, with a notice" {
  tab = open_tab("/")
  expect not tab.is_visible(damage_notice)
  reload_with(tab, "gourd", is_heard: false)
  expect tab.is_visible(damage_notice)
  tab.click("Bow")
  expect kappa_pile(tab) == ["Your bow"]
}

const damaged =
  `{"moves":[{"offer":"bow"},"dance","listen"],"endings":["oath","picnic","festival"]}`

test "a save with an unknown move keeps the moves before it, and the endings that can be read" {
  tab = open_tab("/")
  reload_with(tab, damaged, is_heard: false)
  expect tab.is_visible("Endings 2/5") and kappa_pile(tab) == ["Your bow"]
  expect tab.is_visible(damage_notice)
  tab.click("Listen")
  tab.reload()
  expect settled(tab) == ["Settled: Your bow"]
  expect tab.is_visible("Endings 2/5") and not tab.is_visible(damage_notice)
}

test "a save that's damaged while the page is open gets one notice, even in a tab that slept" {
  tab = after(["Bow"])
  is_heard = each(true, false)
  store_save(tab, damaged, is_heard: is_heard)
  expect tab.is_visible(damage_notice) == is_heard
  click_all(tab, each(["Listen", "Bow"], ["Try again", "Start over"]))
  expect tab.is_visible(damage_notice) and tab.is_visible("Endings 2/5")
  tab.click("Dismiss")
  wait(1s)
  expect not tab.is_visible(damage_notice)
}

test "on a night too, every change reports damage that its tab hadn't heard of" {
  tab = on_night(1, ["Bow"])
  spoiled = stored_save(tab).replace(`"endings":[]`, `"endings":["picnic"]`)
  store_save(tab, spoiled, is_heard: false)
  expect not tab.is_visible(damage_notice)
  click_all(
    tab,
    each(
      ["Take back"],
      ["Ask Grandmother"],
      ["Try again"],
      ["Back to the story"],
      ["Spring nights", "Night 2: The First Ferry"],
    ),
  )
  expect tab.is_visible(damage_notice)
}

test "the notice stays, even if the readable moves end at a new evening or at the farewell" {
  tab = open_save(`{"moves":[` + `"go_home",`.repeat(each(1, 4)) + `"dance"]}`)
  wait(1m)
  expect tab.is_visible(damage_notice)
}

test "redoing an evening keeps the ones before it, and starting over doesn't" {
  tab = after(["Praise"])
  skip_to_next_evening(tab)
  click_all(tab, ["Sake", "Try again", "Cancel"])
  expect kappa_pile(tab) == ["Your sake", "Praise for its shell"]
  click_all(tab, ["Try again", "Redo this evening", "Kneel by the river"])

  // With nothing said tonight, a second redo has nothing to erase.
  click_all(tab, ["Try again", "Redo this evening"])
  expect kappa_pile(tab) == ["Praise for its shell"] and tab.is_enabled("Sake")
  click_all(tab, ["Try again", "Start over"])
  expect kappa_pile(tab).is_empty() and your_pile(tab) == ["Its good evening"]
}

test "an ending goes into the gallery once, and stays there" {
  set_time_limit(120s)

  tab = after([])
  skip_to_the_end(tab)
  click_all(tab, ["Try again", "Redo this evening", "Kneel by the river"])
  expect tab.is_visible("Endings 1/5")
  skip_to_the_end(tab)
  click_all(tab, ["Play again", "Start over", "Endings 1/5"])
  expect tab.texts(css(".gallery h3"))
    == ["A friendship", "A friendship", "A friendship", "A grudge", "The Empty Rock"]
  expect tab.count(css(".gallery .print")) == 1
}

const to_the_farewell = List.filled(4, Move.go_home)

// A save has moves that are refused if it was edited, or made under other rules.
test "the last evening can be redone, even if the save goes on after the farewell" {
  tab = open_save(save_of(to_the_farewell + [:listen]))
  click_all(tab, ["Try again", "Redo this evening"])
  expect tab.is_visible("Evening 4 of 4 · 10 things left to say")
}

test "a redo goes back past an attempt to leave a dry kappa" {
  pile = [Move.answer(:gracious)] + offers(3, :bow) + offers(1, :gift(:cucumber))
  tab = open_save(save_of(pile + listens(4) + [:go_home]))
  expect tab.is_visible("The dish is dry")
  click_all(tab, ["Try again", "Redo this evening"])
  expect tab.is_visible("Evening 1 of 4 · 7 things left to say")
}

test "a meeting opens with the kappa's memories, even if the save's last move is refused" {
  tab = open_save(save_of([:go_home, :listen]))
  expect recalled(tab) == ["On the first evening, I wished you good evening."]
}

test "a redo that was left open doesn't erase an evening that another tab has played since" {
  first = after(["Bow", "Try again"])
  second = after([])
  skip_to_next_evening(second)
  second.click("Sake")
  wait(1s)
  first.click("Redo this evening")
  expect kappa_pile(first) == ["Your sake", "Your bow"]
}

test "playing again from a tab that slept doesn't erase the story that another has begun" {
  set_time_limit(120s)

  tab = after([])
  skip_to_the_end(tab)
  store_save(tab, save_of([:offer(:bow)]), is_heard: false)
  click_all(tab, ["Play again", "Start over"])
  expect kappa_pile(tab) == ["Your bow"]
}

test "nor does agreeing to a question that was left open meanwhile" {
  tab = open_save(save_of(to_the_farewell))
  tab.click("Play again")
  store_save(tab, save_of([:offer(:bow)]))
  tab.click("Start over")
  expect kappa_pile(tab) == ["Your bow"]
}

test "no button changes a story that its tab hasn't seen" {
  set_time_limit(120s)

  begun = save_of([:offer(:bow)])
  ended = save_of(to_the_farewell)
  (here, opener) = each(
    (begun, ""),
    (begun, "Go home"),
    (begun, "Try again"),
    (ended, ""),
    (ended, "Try again"),
    (ended, "Play again"),
  )
  buttons = if opener == "" { "button:enabled" } else { "dialog button:enabled" }
  elsewhere = `{"moves":[{"offer":"question"}],"endings":[]}`

  tab = open_save(here)
  if opener != "" { tab.click(opener) }
  labels = tab.texts(css(buttons))
  expect not labels.is_empty()
  for label in labels {
    store_save(tab, elsewhere, is_heard: false)
    tab.click(css(buttons, text: label))
    expect stored_save(tab) == elsewhere

    reload_with(tab, here)
    if opener != "" { tab.click(opener) }
  }
}

// Enter takes the choice that has the focus, in any question that the button asks.
test "no one button, nor Enter after it, loses more of a story than a move" {
  set_time_limit(120s)

  // These are in play, in an evening's dialog and under an ending.
  (evenings, latest) = each((1, `"listen"`), (1, `"go_home"`), (3, `"go_home"`))
  kept = `{"offer":"bow"}` + `,"go_home"`.repeat(evenings)
  save = "\{\"moves\":[{kept},{latest}]}"
  tab = open_save(save)
  buttons = if has_dialog(tab) { "dialog button:enabled" } else { "button:enabled" }
  labels = tab.texts(css(buttons))
  expect labels.has("Take back")
  for label in labels {
    tab.click(css(buttons, text: label))
    if has_dialog(tab) { tab.press("enter") }
    expect stored_save(tab).contains(kept)

    reload_with(tab, save)
  }
}

// Under other rules, the same moves led to the oath.
test "the ending on the screen is in the gallery, even if the save was made with another" {
  save = `{"moves":["go_home","go_home","go_home","go_home"],"endings":["oath"]}`
  tab = open_save(save)
  expect tab.is_visible("The Empty Rock") and tab.is_visible("Endings 2/5")
  click_all(tab, ["Play again", "Start over"])
  expect tab.is_visible("Endings 2/5")
}

// Only the saved list outlasts a change of rules, since the moves may then lead elsewhere.
test "an ending that today's rules give to an old story is saved as soon as it's seen" {
  opening = `{"moves":["go_home","go_home","go_home","go_home"],`
  tab = open_save(opening + `"endings":["oath"]}`)
  expect stored_save(tab) == opening + `"endings":["oath","empty_river"]}`
}
