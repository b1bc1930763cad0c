import json { Json }
import test_tabs { BrowserTab, css, open_tab }
import ./rules/game { Move }

// The gracious answer to the kappa's first greeting.
pub const gracious = "Good evening to you."

pub fn click_all(tab: BrowserTab, labels: [Str]) {
  for label in labels { tab.click(label) }
}

// Opens the page and makes these moves.
pub fn after(labels: [Str]) -> BrowserTab {
  tab = open_tab("/")
  click_all(tab, labels)
  tab
}

// The page has its own copy of these two, so that the tests would notice a change.
const save_key = "manners-at-the-river"
pub const damage_notice = "Some of your save couldn’t be read, and was lost."

data Story is Json { moves: List<Move> }

// The text of a save that has just these moves of the story.
pub fn save_of(moves: [Move]) -> Text { json.encode(Story { moves }) }

pub fn stored_save(tab: BrowserTab) -> Text {
  tab.stored(:local, save_key) else panic("nothing is saved")
}

// Writes the save as another tab would. A tab that's asleep doesn't hear of it.
pub fn store_save(tab: BrowserTab, text: Str, is_heard: Bool = true) {
  tab.store(:local, save_key, text, is_heard: is_heard)
}

pub fn reload_with(tab: BrowserTab, text: Str, is_heard: Bool = true) {
  store_save(tab, text, is_heard: is_heard)
  tab.reload()
}

// Opens the page as on a later visit, with this text saved.
pub fn open_save(text: Str) -> BrowserTab {
  tab = open_tab("/")
  reload_with(tab, text)
  tab
}

// Opens the page, and has another tab make these moves.
pub fn open_at(moves: [Move]) -> BrowserTab {
  tab = open_tab("/")
  store_save(tab, save_of(moves))
  tab
}

pub fn listen(tab: BrowserTab, times: Int) {
  for _ in 0..times { tab.click("Listen") }
}

// Leaves with loose ends, and sits down to the next evening.
pub fn skip_to_next_evening(tab: BrowserTab) {
  click_all(tab, ["Go home", "Leave", "Kneel by the river"])
}

pub fn skip_to_the_end(tab: BrowserTab) {
  while tab.is_visible("Go home") { skip_to_next_evening(tab) }
  click_all(tab, ["Say farewell", "Leave"])
}

// Opens the page and empties the dish, with the request about the sluice still waiting.
pub fn after_spill() -> BrowserTab {
  tab = after([gracious, "The blocked sluice", "Bow", "Bow", "Bow", "Cucumber"])
  listen(tab, 4)
  tab
}

pub fn choose_night(tab: BrowserTab, number: Int) {
  tab.click("Spring nights")
  tab.click(css(".nights li:nth-child({number}) button"))
}

// Opens the page, starts a night and makes these moves.
pub fn on_night(number: Int, labels: [Str]) -> BrowserTab {
  tab = open_tab("/")
  choose_night(tab, number)
  click_all(tab, labels)
  tab
}

pub fn win_first_night(tab: BrowserTab) {
  choose_night(tab, 1)
  click_all(tab, [gracious, "The blocked sluice", "Praise", "Listen", "Listen", "Go home"])
}

// The toolbar has a button of the same name.
pub fn retry_from_result(tab: BrowserTab) {
  tab.click(css(".homecoming button", text: "Try again"))
}

// Each pile is read from the top down.
pub fn your_pile(tab: BrowserTab) -> List<Text> { tab.texts(css(".pile-you li")) }
pub fn kappa_pile(tab: BrowserTab) -> List<Text> { tab.texts(css(".pile-kappa li")) }

pub fn bubble(tab: BrowserTab) -> List<Text> { tab.texts(css(".bubble p")) }
pub fn conversation(tab: BrowserTab) -> List<Text> { tab.texts(css(".conversation p")) }
pub fn settled(tab: BrowserTab) -> List<Text> { tab.texts(css(".conversation small")) }
pub fn gauges(tab: BrowserTab) -> List<Text> { tab.texts(css(".chart .gauges span")) }
pub fn progress(tab: BrowserTab) -> List<Text> { tab.texts(css(".evening-bar b")) }
pub fn her_words(tab: BrowserTab) -> List<Text> { tab.texts(css(".advice q")) }
pub fn request_notes(tab: BrowserTab) -> List<Text> { tab.texts(css(".trouble small")) }
pub fn mercy_notes(tab: BrowserTab) -> List<Text> { tab.texts(css(".mercy small")) }

pub fn has_dialog(tab: BrowserTab) -> Bool { tab.count(css("dialog")) > 0 }
pub fn dialog_text(tab: BrowserTab) -> List<Text> { tab.texts(css("dialog p")) }
pub fn recalled(tab: BrowserTab) -> List<Text> { tab.texts(css(".arrival li")) }

pub fn night_result(tab: BrowserTab) -> List<Text> { tab.texts(css("#homecoming")) }
pub fn night_score(tab: BrowserTab) -> List<Text> { tab.texts(css("#homecoming, .score")) }

// What the list says of each night's par, lantern and state.
pub fn standings(tab: BrowserTab) -> List<Text> {
  tab.click("Spring nights")
  found = tab.texts(css(".night small"))
  tab.click("Close")
  found
}
