// Where "Take back" is on the screen, and what a press on that place lands on.
import test_tabs { BoundingBox, BrowserTab, css, wait }
import ../helpers {
  after, after_spill, choose_night, click_all, gauges, gracious, has_dialog, kappa_pile, on_night,
  open_at, progress, save_of, store_save, stored_save, your_pile,
}
import ../rules/courtesy { Trouble }
import ../rules/game { Move }
import ../rules/stories { last_evening, whole_story }

with test_tabs

test "on a small phone it's in one piece on the last evening, in a dialog and at the end" {
  set_time_limit(120s)

  tab = open_at([:go_home, :go_home, :go_home])
  tab.resize(340, 700)
  screens: List<List<Str>> = [
    [],
    ["Kneel by the river"],
    ["Say farewell", "Leave"],
    ["Spring nights", "Night 1: The Thaw", "Go home", "Leave"],
  ]
  for labels in screens {
    click_all(tab, labels)
    boxes = tab.bounding_boxes("Take back")
    expect boxes.size == if has_dialog(tab) { 2 } else { 1 }
    expect boxes.all(box => 0.0 <= box.x and box.x + box.width <= 340.0 and box.height < 40.0)
    expect not tab.overflows_horizontally(css("html"))
  }
}

// A point of the window, whatever the page puts there.
data Spot { x: F64, y: F64 }

fn middle(box: BoundingBox) -> Spot {
  Spot { x: box.x + box.width / 2.0, y: box.y + box.height / 2.0 }
}

type Pointer = mouse | finger

fn press_at(tab: BrowserTab, spot: Spot, pointer: Pointer) {
  within = css(if has_dialog(tab) { "dialog" } else { "html" })
  frame = tab.bounding_box(within)
  if pointer == :finger {
    tab.finger_down(within, spot.x - frame.x, spot.y - frame.y)
    tab.finger_up()
  } else {
    tab.point_at(within, spot.x - frame.x, spot.y - frame.y)
    tab.pointer_down()
    tab.pointer_up()
  }
}

fn scroll_to(tab: BrowserTab, top: F64) {
  tab.scroll_by(css("html"), 0.0, top + tab.bounding_box(css("html")).y)
}

test "on a phone that's scrolled down, twelve taps on one spot take back twelve moves" {
  set_time_limit(120s)

  tab = after_spill()
  click_all(tab, ["Refill the dish", "Listen"])
  tab.resize(390, 800)
  scroll_to(tab, 300.0)
  spot = middle(tab.bounding_box("Take back"))
  for _ in 0..12 {
    expect tab.is_enabled("Take back")
    press_at(tab, spot, :finger)
  }

  expect tab.is_disabled("Take back") and progress(tab) == ["Evening 1 of 4 · 7 things left to say"]
}

// Taps one spot until nothing is left to take back, and expects the button never to move.
fn check_stays_put(tab: BrowserTab) {
  start = middle(tab.bounding_box("Take back"))
  while tab.is_enabled("Take back") {
    before = progress(tab) + kappa_pile(tab) + gauges(tab)
    press_at(tab, start, :finger)
    now = middle(tab.bounding_box("Take back"))
    expect (now.x - start.x).abs() < 1.0 and (now.y - start.y).abs() < 1.0
    expect progress(tab) + kappa_pile(tab) + gauges(tab) != before
  }
}

test "it stays put all the way back through a story, on any screen and at any scroll" {
  set_time_limit(5m)

  // The last of these has the longest verdict that the strip can show.
  requests = last_evening + Trouble.all.map(trouble => Move.offer(:request(trouble)))
  (width, height, top, moves) = each(
    (390, 800, 0.0, whole_story(1)),
    (360, 640, 480.0, whole_story(2)),
    (844, 390, 250.0, requests),
    (320, 640, 200.0, requests),
  )
  tab = open_at(moves)
  tab.set_frame_rate(4)
  if tab.is_visible("Play again") { tab.press_in("Take back", "enter") }
  tab.resize(width, height)
  scroll_to(tab, top)
  check_stays_put(tab)
}

test "it stays put through a night too" {
  set_time_limit(120s)

  tab = on_night(3, [gracious, "Bow", "Sake", "Listen", "Listen", "Refill the dish", "Listen"])
  tab.click("Ask Grandmother")
  tab.resize(390, 800)
  scroll_to(tab, 400.0)
  check_stays_put(tab)
}

test "more clicks where a dialog had it do nothing, until two seconds pass without one" {
  set_time_limit(120s)

  tab = after(["Bow", "Go home", "Leave"])
  wait(1s)
  spot = middle(tab.bounding_box(css("dialog button", text: "Take back")))
  for pause in [0s, 1s, 1.5s] {
    wait(pause)
    press_at(tab, spot, :mouse)
    expect gauges(tab)[0] == "Mood 4: wary" and your_pile(tab).size == 1
    expect progress(tab) == ["Evening 1 of 4 · 6 things left to say"]
  }

  wait(3s)
  press_at(tab, spot, :mouse)
  expect gauges(tab)[0] == "Mood 3: cross" and your_pile(tab).is_empty()
}

test "the rest of the page works at once" {
  tab = after(["Bow", "Go home", "Leave"])
  wait(1s)
  press_at(tab, middle(tab.bounding_box(css("dialog button", text: "Take back"))), :mouse)
  press_at(tab, middle(tab.bounding_box(gracious)), :mouse)
  expect gauges(tab)[0] == "Mood 5: wary" and your_pile(tab).is_empty()
}

// Opens a screen whose "Take back" goes with it when it's pressed, and returns that button.
fn show_passing_button(tab: BrowserTab, screen: Str) -> Text {
  match screen {
    "dialog" => store_save(tab, save_of([:offer(:bow), :offer(:bow), :go_home]))
    ".finale" => store_save(tab, save_of(last_evening + [:go_home]))
    else => {
      choose_night(tab, 1)
      click_all(tab, ["Bow", "Go home", "Leave"])
    }
  }

  wait(1.5s)
  button = css("{screen} button", text: "Take back")
  tab.focus(button)
  button
}

fn covers(box: BoundingBox, spot: Spot) -> Bool {
  box.x <= spot.x <= box.x + box.width and box.y <= spot.y <= box.y + box.height
}

test "wherever it was, a press on any part of that place does nothing, but for taking back" {
  set_time_limit(120s)

  screen = each("dialog", ".finale", ".homecoming")
  (width, height, pointer) = each((1280, 800, Pointer.mouse), (390, 800, :finger))
  tab = after([])
  tab.set_frame_rate(4)
  tab.resize(width, height)
  was = tab.bounding_box(show_passing_button(tab, screen))
  press_at(tab, middle(was), pointer)
  expect tab.count(css(screen)) == 0
  for (across, down) in [(0.5, 0.5), (0.002, 0.01), (0.998, 0.99), (0.05, 0.9), (0.95, 0.1)] {
    spot = Spot { x: was.x + was.width * across, y: was.y + was.height * down }
    takes_back = covers(tab.bounding_box("Take back"), spot) and tab.is_enabled("Take back")
    before = stored_save(tab)
    wait(1.9s)
    press_at(tab, spot, pointer)
    expect (stored_save(tab) != before) == takes_back and not has_dialog(tab)
    expect tab.is_focused("Take back") or tab.is_disabled("Take back")
  }
}

test "the keyboard works at once, even on the button that has come into that place" {
  tab = after([])
  press_at(tab, middle(tab.bounding_box(show_passing_button(tab, "dialog"))), :mouse)
  tab.press_in("Yes, yes.", "enter")
  expect gauges(tab)[0] == "Mood 3: cross"
}

test "a press that's too quick to count still renews the two seconds" {
  tab = after([])
  spot = middle(tab.bounding_box(show_passing_button(tab, "dialog")))
  press_at(tab, spot, :mouse)
  before = stored_save(tab)
  for pause in [300ms, 1.9s] {
    wait(pause)
    press_at(tab, spot, :mouse)
    expect stored_save(tab) == before
  }

  wait(2.1s)
  press_at(tab, spot, :mouse)
  expect stored_save(tab) != before
}

test "a second press takes back another move if it lands on the button in play, however quick" {
  tab = after([])
  tab.resize(390, 600)
  in_dialog = tab.bounding_box(show_passing_button(tab, "dialog"))
  tab.press("enter")
  scroll_to(tab, 0.0)
  scroll_to(tab, tab.bounding_box("Take back").y - in_dialog.y)
  in_play = tab.bounding_box("Take back")
  spot = Spot { x: max(in_dialog.x, in_play.x) + 3.0, y: middle(in_dialog).y }
  expect covers(in_dialog, spot) and covers(in_play, spot)

  _ = show_passing_button(tab, "dialog")
  press_at(tab, spot, :finger)
  wait(each(100ms, 1s))
  press_at(tab, spot, :finger)
  expect kappa_pile(tab) == ["Your bow"] and not has_dialog(tab)
}
