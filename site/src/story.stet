// The story so far. Only the moves are kept, and the game is worked out from them.
import ./rules/game { Move, replay }

var moves: List<Move> = []

pub live game = replay(@moves)

// The events from this position on came of the latest move.
pub live fresh_from = if @moves.is_empty() {
  0
} else {
  replay(@moves[..@moves.size - 1]).ledger.events.size
}

// The move whose button has the pointer or the focus.
pub var considering: Move? = none

pub fn consider(move: Move?) { @considering = move }

pub fn play(move: Move) {
  @considering = none
  if @game.allows(move) { @moves.push(move) }
}

pub fn start_over() { @moves.clear() }
