// The story so far. Only the moves are saved, and the game is worked out from them, so no saved
// text can put it in a state that breaks the rules.
import storage
import ./rules/game { Move, replay }
import ./rules/save { Extent, Saved, read_save }
import ./sound

live saved = storage.slot("manners-at-the-river", Saved(), from_text: read_save)

pub live moves = @saved.value.moves
pub live endings_seen = @saved.value.endings_seen()
pub live game = replay(@moves)

// The events from this position on came of the latest move.
pub live fresh_from = @saved.value.fresh_from()

// The move whose button has the pointer or the focus.
pub var considering: Move? = none

pub fn consider(move: Move?) { @considering = move }

pub fn play(move: Move) { play_after(@moves, move) }

// Makes a move that was chosen after `seen`, unless another tab has taken the story on from there.
pub fn play_after(take seen: List<Move>, move: Move) {
  @considering = none
  if @saved.change(it => it.play_after(seen, move)) {
    sound.accompany(@game.ledger.events[@fresh_from..], @game.ledger.pile(:kappa).size)
  }
}

// This too does nothing if another tab has taken the story on from `seen`.
pub fn take_back(take seen: List<Move>, extent: Extent) {
  @saved.change(it => it.take_back(seen, extent))
}
