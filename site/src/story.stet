// The story so far, and the spring night. Only the moves are saved, and the game is worked out from
// them, so no saved text can put it in a state that breaks the rules.
import ./rules/game { Move }
import ./rules/nights { Night }
import ./rules/place { Place }
import ./rules/save { Extent, Saved }
import ./save_slot
import ./sound

pub live place = save_slot.saved.place()
pub live endings_seen = save_slot.saved.endings_seen()
pub live game = @place.game()
pub live place_in_spring = save_slot.saved.place_in_spring()
pub live has_asked_grandmother = save_slot.saved.attempt()?.has_asked_grandmother == true
pub live prizes = save_slot.saved.prizes()

live landmarks = @place.landmarks()

// The events from this position on came of the latest move.
pub live fresh_from = @landmarks.events_before_latest

pub live can_take_back = @landmarks.moves_before_latest is not none

// The bookmarks are the places that this tab remembers until a reload. Each counts only while
// you're there, and only `update_bookmarks` sets or clears one.
var stepped_back_to: Place? = none
var asked_grandmother_at: Place? = none

pub live has_stepped_back = @stepped_back_to == @place
pub live is_advised = @has_asked_grandmother and @asked_grandmother_at == @place

// The move whose button has the pointer or the focus.
pub var considering: Move? = none

pub fn consider(move: Move?) { @considering = move }

// All that a button can do to the save. `seen` is the place at which it was chosen, since another
// tab may have gone on from there.
pub type Change =
  | play(seen: Place, move: Move)
  | take_back(seen: Place)
  | retry_story(seen: Place, extent: Extent)
  | retry_night(seen: Place?, night: Night)
  | choose_night(seen: Place?, night: Night)
  | back_to_story
  | ask_grandmother(seen: Place)

// Every change comes through here. A new kind won't compile until `apply` and `update_bookmarks`
// both say what it does.
pub fn make(take change: Change) {
  is_made = save_slot.change(it => apply(edit it, change))
  update_bookmarks(change, is_made)
  if change is :play(_, _) | :take_back(_) { @considering = none }
  if change is :play(_, _) and is_made {
    sound.accompany(@game.ledger.events[@fresh_from..], @game.ledger.pile(:kappa).size)
  }
}

// Returns false if a move, a taking back or a question is dropped. Nothing depends on whether the
// other changes are.
fn apply(edit saved: Saved, change: Change) -> Bool {
  match change {
    :play(seen, move) => return saved.play(seen, move)
    :take_back(seen) => return saved.take_back(seen)
    :ask_grandmother(seen) => return saved.ask_grandmother(seen)
    :retry_story(seen, extent) => saved.retry_story(seen, extent)
    :retry_night(seen, night) => saved.start_night(seen, night)
    :choose_night(seen, night) => saved.choose_night(seen, night)
    :back_to_story => saved.set_night_aside(true)
  }

  true
}

fn update_bookmarks(change: Change, is_made: Bool) {
  match change {
    :take_back(seen) => if is_made {
      @stepped_back_to = @place

      // Otherwise making the same move again would bring back her words, unasked.
      if @asked_grandmother_at == seen { @asked_grandmother_at = none }
    }
    :ask_grandmother(seen) => if is_made { @asked_grandmother_at = seen }

    // You've stopped stepping back, so an evening that you come to opens with its dialog.
    :play(_, _) | :retry_story(_, _) | :choose_night(_, _) | :back_to_story =>
      @stepped_back_to = none

    // This leads only to a night's opening, which has no dialog and nothing to take back.
    :retry_night(_, _) => {}
  }
}
