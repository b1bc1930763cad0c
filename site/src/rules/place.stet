// A point in the game, which is known by the moves that lead there. A save that was edited, or made
// under other rules, can hold moves that are refused, and these are passed over.
import ./game { Game, Move, played, replay }
import ./nights { Night }

// A point in the story, or in an attempt at `night`.
pub data Place { night: Night? = none, moves: List<Move> }

pub fn Place.game(self) -> Game { replay(@moves, night: @night) }

// Whether the move at this position was allowed, and not passed over.
pub spec fn was_made(place: Place, at: Int) -> Bool {
  0 <= at < place.moves.size and played(place.moves[..at], place.night).allows(place.moves[at])
}

// Where the latest move that was allowed begins, and where the latest evening does.
pub data Landmarks {
  moves_before_latest: Size? = none,  // This is none at the opening.
  events_before_latest: Size = 0,
  moves_before_evening: Size = 0,
}

pub fn Place.landmarks(self) -> Landmarks {
  claim if result.moves_before_latest is some(count) { was_made(self, count) }
  claim every at in 0..@moves.size {
    if was_made(self, at) { result.moves_before_latest is some(count) and at <= count }
  }

  var game = replay([], night: @night), found = Landmarks {}
  for at, move in @moves {
    invariant identical(game, played(@moves[..at], @night))
    invariant every earlier in 0..at {
      if was_made(self, earlier) {
        found.moves_before_latest is some(count) and earlier <= count
      }
    }

    events_before = game.ledger.events.size
    if not game.play(move) { continue }
    found.moves_before_latest = at
    found.events_before_latest = events_before
    if move == :go_home and not game.is_over { found.moves_before_evening = at + 1 }
  }

  found
}
