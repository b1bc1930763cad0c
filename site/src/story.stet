// The story so far. Only the moves are saved, and the game is worked out from them, so no saved
// text can put it in a state that breaks the rules.
import json { Json }
import storage
import ./rules/ending { Ending }
import ./rules/game { Move, replay }
import ./sound

data Saved { moves: List<Move> = [], endings: List<Ending> = [] }
Saved is Json

live saved = storage.slot("manners-at-the-river", Saved {})

pub live moves = @saved.value.moves
pub live endings_seen = @saved.value.endings
pub live game = replay(@moves)

// The events from this position on came of the latest move.
pub live fresh_from = if @moves.is_empty() {
  0
} else {
  replay(@moves[..@moves.size - 1]).ledger.events.size
}

// The move whose button has the pointer or the focus.
pub var considering: Move? = none

pub fn consider(move: Move?) { @considering = move }

pub fn play(move: Move) { play_after(@moves, move) }

// Makes a move that was chosen after `seen`, unless another tab has taken the story on from there.
pub fn play_after(take seen: List<Move>, move: Move) {
  @considering = none
  was_played = @saved.change(it => {
    var next = replay(it.moves)
    if it.moves != seen or not next.play(move) { return false }
    it.moves.push(move)
    if next.ending() is some(ending) and not it.endings.has(ending) { it.endings.push(ending) }
    true
  })

  if was_played {
    sound.accompany(@game.ledger.events[@fresh_from..], @game.ledger.pile(:kappa).size)
  }
}

pub fn start_over() { @saved.change(it => it.moves.clear()) }

// Takes back the moves of the latest evening, including a farewell that ended it.
pub fn restart_evening() {
  @saved.change(it => {
    if replay(it.moves).is_over { _ = it.moves.pop() }
    while it.moves.last() is some(move) and move != :go_home { _ = it.moves.pop() }
  })
}
