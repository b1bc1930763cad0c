// What the browser keeps. A save that was edited, or made under other rules, can hold moves that
// are refused, so these functions go by what each move does, and not by its name.
import json { Json, RawJson }
import ./ending { Ending }
import ./game { Game, Move, replay }
import ./salvage { all_readable, readable_start }

pub type Saved { pub readonly moves: List<Move> = [], pub readonly endings: List<Ending> = [] }
  // An ending that you've seen is never taken away.
  claim every method { (old @endings).is_prefix_of(@endings) }
  // The gallery keeps what it had, and gains just the ending that the story has reached.
  claim every method {
    every ending: Ending {
      @endings_seen().has(ending)
        == (old @endings_seen().has(ending) or replay(@moves).ending() == ending)
    }
  }

pub Saved is Json

pub fn Saved.new() -> Saved { Saved {} }

data Unread is Json { moves: RawJson?, endings: RawJson? }

// Keeps every ending that can be read, and the moves before the first that can't, since the later
// ones were chosen in a story that had it. Returns none if the text isn't a save at all.
pub fn read_save(text: Str) -> Saved? {
  unread = try json.try_decode<Unread>(text)
  Saved { moves: readable_start<Move>(unread.moves), endings: all_readable<Ending>(unread.endings) }
}

// Whether the text has anything that `read_save` leaves out.
pub fn is_damaged(text: Str) -> Bool {
  _ = json.decode_strict<Saved>(text) catch _ { return true }
  false
}

// Under other rules the moves may have led elsewhere, so their ending isn't always on the list.
pub fn Saved.endings_seen(self) -> List<Ending> {
  claim every ending: Ending {
    result.has(ending) == (@endings.has(ending) or replay(@moves).ending() == ending)
  }

  ending = replay(@moves).ending() else return @endings
  if @endings.has(ending) { @endings } else { @endings + [ending] }
}

pub fn Saved.keep_ending(edit self) { @endings = @endings_seen() }

// Makes a move that was chosen after `seen`. Returns false if it isn't allowed, or if the story is
// no longer there.
pub fn Saved.play_after(edit self, seen: [Move], move: Move) -> Bool {
  claim result == (old @moves == seen and replay(old @moves).allows(move))
  claim if result { @moves == seen + [move] } else { identical(self, old self) }

  if @moves != seen or not replay(@moves).allows(move) { return false }
  @moves.push(move)
  @endings = @endings_seen()
  true
}

// How much to take back. The latest evening includes a farewell that ended it.
pub type Extent = evening | story

// Does nothing if the story has gone on from `seen`, so only moves that you saw can be lost.
pub fn Saved.take_back(edit self, seen: [Move], extent: Extent) {
  claim old @moves == seen or identical(self, old self)
  claim @moves.is_prefix_of(old @moves)
  claim if old @moves == seen and extent == :story { @moves.is_empty() }

  if @moves != seen { return }
  @endings = @endings_seen()
  @moves.truncate(if extent == :story { 0 } else { start_of_evening(seen) })
}

fn start_of_evening(moves: [Move]) -> Size {
  var game = Game(), start: Size = 0
  for at, move in moves {
    if game.play(move) and move == :go_home and not game.is_over { start = at + 1 }
  }

  start
}

// The events from this position on came of the latest move that was allowed.
pub fn Saved.fresh_from(self) -> Size {
  var game = Game(), start: Size = 0
  for move in @moves {
    before = game.ledger.events.size
    if game.play(move) { start = before }
  }

  start
}
