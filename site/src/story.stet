// The story so far, and the spring night. Only the moves are saved, and the game is worked out from
// them, so no saved text can put it in a state that breaks the rules.
import storage
import widgets/toasts
import ./rules/game { Move }
import ./rules/nights { Night }
import ./rules/save { Extent, Place, Saved, is_damaged, read_save }
import ./sound

const save_key = "manners-at-the-river"

live saved = storage.slot(save_key, Saved(), from_text: read_save)

pub live place = @saved.value.place()
pub live endings_seen = @saved.value.endings_seen()
pub live game = @place.game()
pub live place_in_spring = @saved.value.place_in_spring()
pub live has_asked_grandmother = @saved.value.attempt()?.has_asked_grandmother == true
pub live prizes = @saved.value.prizes()

// The events from this position on came of the latest move.
pub live fresh_from = @place.fresh_from()

pub live can_take_back = @place.before_latest() is not none

// Where "Take back" has just left you, until you do something else.
var stepped_back_to: Place? = none

pub live has_stepped_back = @stepped_back_to == @place

// The move whose button has the pointer or the focus.
pub var considering: Move? = none

pub fn consider(move: Move?) { @considering = move }

pub fn play(move: Move) { play_after(@place, move) }

// Makes a move that was chosen after `seen`, unless another tab has taken the story on from there.
pub fn play_after(take seen: Place, move: Move) {
  @considering = none
  @stepped_back_to = none
  report_damage()
  if @saved.change(it => it.play_after(seen, move)) {
    sound.accompany(@game.ledger.events[@fresh_from..], @game.ledger.pile(:kappa).size)
  }
}

// Undoes the latest move, unless another tab has gone on since this one was drawn.
pub fn take_back() {
  seen = copy @place
  @considering = none
  report_damage()
  if not @saved.change(it => it.take_back(seen)) { return }
  @stepped_back_to = @place

  // Otherwise making the same move again would bring back her words, unasked.
  if @asked_at == seen { @asked_at = none }
}

// This too does nothing if another tab has taken the story on from `seen`.
pub fn retry_story(take seen: Place, extent: Extent) {
  @stepped_back_to = none
  report_damage()
  @saved.change(it => it.retry_story(seen, extent))
}

// Nor does this, if another tab has taken the attempt on from `seen`.
pub fn start_night(take seen: Place?, night: Night) {
  report_damage()
  @saved.change(it => it.start_night(seen, night))
}

pub fn choose_night(take seen: Place?, night: Night) {
  @stepped_back_to = none
  report_damage()
  @saved.change(it => it.choose_night(seen, night))
}

pub fn set_night_aside(is_set_aside: Bool) {
  @stepped_back_to = none
  report_damage()
  @saved.change(it => it.set_night_aside(is_set_aside))
}

// Where you last asked Grandmother. Her words last only as long as you stay there.
var asked_at: Place? = none

pub live is_advised = @has_asked_grandmother and @asked_at == @place

pub fn ask_grandmother() {
  seen = copy @place
  report_damage()
  if @saved.change(it => it.ask_grandmother(seen)) { @asked_at = seen }
}

task check_on_opening {
  report_damage()

  // Today's rules may have given an old story a new ending, or an old attempt a new lantern, which
  // has to outlast them too.
  if @endings_seen != @saved.value.endings { @saved.change(it => it.keep_ending()) }
  if @saved.value.spring is some(spring) and @prizes != spring.lanterns {
    @saved.change(it => it.keep_lantern())
  }
}

live other_tabs = storage.watch(save_key, on.outside_change: report_damage())

var last_checked: Text? = none

// Call this before each change too. That writes over the damage, and a tab that slept may not have
// heard of it.
fn report_damage() {
  text = Storage.get(:local, save_key) else return
  if text != @last_checked and is_damaged(text) {
    toasts.show("Some of your save couldn’t be read, and was lost.", kind: :warning, duration: 0s)
  }

  @last_checked = text
}
