// What the browser keeps: first what it says, and then each change that can be made to it. A change
// that takes `seen` was chosen at that place, and can't spoil what another tab has done since.
import json { Json }
import ./ending { Ending }
import ./game { Move, replay }
import ./nights { Night }
import ./place { Place, was_made }
import ./spring { Attempt, Prize, Spring, is_open }

// `moves` are the story's. There's no `spring` until a night has been started.
pub type Saved {
  pub readonly moves: List<Move> = [],
  pub readonly endings: List<Ending> = [],
  pub readonly spring: Spring? = none,
}
  // An ending that you've seen is never taken away.
  claim every method { (old @endings).is_prefix_of(@endings) }
  // The gallery keeps what it had, and gains just the ending that the story has reached.
  claim every method {
    every ending: Ending {
      @endings_seen().has(ending)
        == (old @endings_seen().has(ending) or replay(@moves).ending() == ending)
    }
  }
  // The same goes for the lanterns, and the one that the attempt has earned.
  claim every method {
    every prize: Prize {
      @prizes().has(prize) == (old @prizes().has(prize) or @attempt()?.prize() == prize)
    }
  }
  // No night changes the story or its gallery, and nothing in the story changes spring.
  claim every method except [play, retry_story, take_back, keep_ending] {
    @moves == old @moves and @endings == old @endings
  }
  claim every method {
    @spring == old @spring or (@moves == old @moves and @endings == old @endings)
  }

pub Saved is Json

pub fn Saved.new(moves: [Move] = [], endings: [Ending] = [], spring: Spring? = none) -> Saved {
  Saved { moves, endings, spring }
}

// Under other rules the moves may have led elsewhere, so their ending isn't always on the list.
pub fn Saved.endings_seen(self) -> List<Ending> {
  claim every ending: Ending {
    result.has(ending) == (@endings.has(ending) or replay(@moves).ending() == ending)
  }

  ending = replay(@moves).ending() else return @endings
  if @endings.has(ending) { @endings } else { @endings + [ending] }
}

pub fn Saved.attempt(self) -> Attempt? { @spring?.attempt }
pub fn Saved.prizes(self) -> List<Prize> { @spring?.prizes() else [] }

pub fn Saved.place_in_spring(self) -> Place? {
  @attempt().map(attempt => Place { night: attempt.night, moves: attempt.moves })
}

// The place that's showing.
pub fn Saved.place(self) -> Place {
  if @attempt()?.is_set_aside == false and @place_in_spring() is some(place) { return place }
  Place { moves: @moves }
}

// Makes a move that was chosen at `seen`. Returns false if it isn't allowed, or if the save is no
// longer there.
pub fn Saved.play(edit self, seen: Place, move: Move) -> Bool {
  claim result == (old @place() == seen and (old @place()).game().allows(move))
  claim if result {
    @place().night == seen.night and @place().moves == seen.moves + [move]
  } else {
    identical(self, old self)
  }

  claim @attempt()?.has_asked_grandmother == old @attempt()?.has_asked_grandmother

  if @place() != seen or not @place().game().allows(move) { return false }
  if seen.night is not none and edit @spring is some(kept) { return kept.play(move) }
  @moves.push(move)
  @endings = @endings_seen()
  true
}

// Undoes the latest move that led to `seen`. Returns false at the opening, or if the save is no
// longer there.
pub fn Saved.take_back(edit self, seen: Place) -> Bool {
  claim result == (old @place() == seen and any at in 0..seen.moves.size { was_made(seen, at) })
  claim result or identical(self, old self)

  // Just one move is lost that was really made, and it's the latest.
  claim if result {
    left = @place().moves.size
    @place().night == seen.night
      and @place().moves.is_prefix_of(seen.moves)
      and was_made(seen, left)
      and every later in left + 1..seen.moves.size { not was_made(seen, later) }
  }

  // It can't reach from a night into the story or the other way, or hide that you asked.
  claim if seen.night is none {
    @spring == old @spring
  } else {
    @moves == old @moves and @endings == old @endings
  }

  claim @attempt()?.has_asked_grandmother == old @attempt()?.has_asked_grandmother

  if @place() != seen { return false }
  count = seen.landmarks().moves_before_latest else return false
  if seen.night is not none and edit @spring is some(kept) {
    kept.keep_first_moves(count)
  } else {
    @endings = @endings_seen()
    @moves.truncate(count)
  }

  true
}

// A slip costs nothing: whatever move you make, one press puts you back where you were.
pub proof fn a_slip_can_be_undone(before: Saved, move: Move) {
  claim before.place().game().allows(move) == (after_slip(before, move) is not none)
  claim if after_slip(before, move) is some(after) { after.place() == before.place() }
}

fn after_slip(before: Saved, move: Move) -> Saved? {
  var saved = before
  if not saved.play(before.place(), move) { return none }
  if saved.take_back(saved.place()) { saved } else { none }
}

// How much of the story "Try again" erases. The latest evening includes a farewell that ended it.
pub type Extent = evening | story

// Does nothing if the story has gone on from `seen`, so only moves that you saw can be lost.
pub fn Saved.retry_story(edit self, seen: Place, extent: Extent) {
  claim (old @place() == seen and seen.night is none) or identical(self, old self)
  claim @moves.is_prefix_of(old @moves)
  claim if old @place() == seen and seen.night is none and extent == :story { @moves.is_empty() }
  claim @spring == old @spring

  if @place() != seen or seen.night is not none { return }
  @endings = @endings_seen()
  @moves.truncate(if extent == :story { 0 } else { seen.landmarks().moves_before_evening })
}

// Starts `night` afresh, unless the attempt that it would drop has gone on from `seen`.
pub fn Saved.start_night(edit self, seen: Place?, night: Night) {
  claim old @place_in_spring() == seen or identical(self, old self)
  claim if old (@place_in_spring() == seen
      and (is_open(@prizes(), night) or @attempt()?.night == night)) {
    @attempt() == Attempt { night, moves: [], has_asked_grandmother: false, is_set_aside: false }
  } else {
    @attempt() == old @attempt()
  }

  if @place_in_spring() != seen { return }
  var kept = @spring else Spring()
  kept.start(night)
  @spring = kept
}

// Goes to a night that was chosen in a list that showed the attempt at `seen`.
pub fn Saved.choose_night(edit self, seen: Place?, night: Night) {
  // Choosing the attempt's own night never loses a move of it, or that you asked.
  claim if old @attempt()?.night == night {
    @place_in_spring() == old @place_in_spring()
      and @attempt()?.has_asked_grandmother == old @attempt()?.has_asked_grandmother
  }

  // It returns you to that attempt, and any other night that's open starts afresh.
  claim if old @place_in_spring() == seen and seen?.night == night { @place() == seen }
  claim if old (@place_in_spring() == seen and seen?.night != night and is_open(@prizes(), night)) {
    @attempt() == Attempt { night, moves: [], has_asked_grandmother: false, is_set_aside: false }
  }

  claim old @place_in_spring() == seen or @place_in_spring() == old @place_in_spring()

  if seen?.night == night { @set_night_aside(false) } else { @start_night(seen, night) }
}

// Notes that you asked Grandmother. Returns false if the night is no longer at `seen`.
pub fn Saved.ask_grandmother(edit self, seen: Place) -> Bool {
  claim result == (old @place() == seen and seen.night is not none)
  claim result or identical(self, old self)
  claim @place() == old @place()
  claim if result and not (old @place()).game().is_over {
    @attempt()?.has_asked_grandmother == true
  }

  if @place() != seen or seen.night is none { return false }
  if edit @spring is some(kept) { kept.ask_grandmother() }
  true
}

// Switches between the story and the attempt, and loses neither.
pub fn Saved.set_night_aside(edit self, is_set_aside: Bool) {
  claim @moves == old @moves and @place_in_spring() == old @place_in_spring()
  claim @attempt()?.has_asked_grandmother == old @attempt()?.has_asked_grandmother

  if edit @spring is some(kept) { kept.set_aside(is_set_aside) }
}

// Under other rules the same moves may lead elsewhere, so only the lists are sure to last.
pub fn Saved.keep_ending(edit self) { @endings = @endings_seen() }

pub fn Saved.keep_lantern(edit self) {
  if edit @spring is some(kept) { kept.keep_lantern() }
}
