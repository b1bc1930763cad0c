// What's saved of spring: the one attempt, and the lanterns that have been lit.
import json { Json }
import ./game { Move, replay }
import ./nights { Night }
import ./winning { Lantern, lantern_earned }

// An attempt `is_set_aside` while the story is showing.
pub data Attempt {
  night: Night,
  moves: List<Move>,
  has_asked_grandmother: Bool,
  is_set_aside: Bool,
}

// Saves keep the shorter name that they've always had.
pub Attempt is Json { has_asked_grandmother as "has_asked" }

pub data Prize { night: Night, lantern: Lantern }

pub Prize is Json

pub fn Attempt.new(night: Night) -> Attempt {
  Attempt { night, moves: [], has_asked_grandmother: false, is_set_aside: false }
}

pub fn Attempt.prize(self) -> Prize? {
  lantern = try lantern_earned(replay(@moves, night: @night), @has_asked_grandmother)
  Prize { night: @night, lantern }
}

pub fn best_lantern(prizes: [Prize], night: Night) -> Lantern? {
  claim (result is none) == every prize in prizes { prize.night != night }
  claim (result == :gold) == prizes.has(Prize { night, lantern: :gold })

  if prizes.has(Prize { night, lantern: :gold }) { return :gold }
  if prizes.has(Prize { night, lantern: :paper }) { :paper } else { none }
}

pub fn nights_won(prizes: [Prize]) -> Size {
  Night.all.count(night => best_lantern(prizes, night) is not none)
}

const open_at_first = 3

pub fn is_open(prizes: [Prize], night: Night) -> Bool {
  claim result == (Int(night) < 3 + Night.all.count(won => prizes.any(prize => prize.night == won)))

  night.number() <= open_at_first + nights_won(prizes)
}

pub type Spring { pub readonly attempt: Attempt? = none, pub readonly lanterns: List<Prize> = [] }
  // A lantern that you've lit is never taken away.
  claim every method { (old @lanterns).is_prefix_of(@lanterns) }
  // The list keeps what it had, and gains just the lantern that the attempt has earned.
  claim every method {
    every prize: Prize {
      @prizes().has(prize) == (old @prizes().has(prize) or @attempt?.prize() == prize)
    }
  }

pub Spring is Json

pub fn Spring.new(attempt: Attempt? = none, lanterns: [Prize] = []) -> Spring {
  Spring { attempt, lanterns }
}

// Under other rules the moves may have led elsewhere, so their lantern isn't always on the list.
pub fn Spring.prizes(self) -> List<Prize> {
  claim every prize: Prize {
    result.has(prize) == (@lanterns.has(prize) or @attempt?.prize() == prize)
  }

  prize = @attempt?.prize() else return @lanterns
  if @lanterns.has(prize) { @lanterns } else { @lanterns + [prize] }
}

pub fn Spring.keep_lantern(edit self) { @lanterns = @prizes() }

// Drops the attempt for a fresh one, unless `night` is closed. The attempt's own night can always
// be tried again, even if damage has cost the lantern that opened it.
pub fn Spring.start(edit self, night: Night) {
  claim if old (is_open(@prizes(), night) or @attempt?.night == night) {
    @attempt == Attempt { night, moves: [], has_asked_grandmother: false, is_set_aside: false }
  } else {
    identical(self, old self)
  }

  if not is_open(@prizes(), night) and @attempt?.night != night { return }
  @lanterns = @prizes()
  @attempt = Attempt(night)
}

// Returns false if the move isn't allowed.
pub fn Spring.play(edit self, move: Move) -> Bool {
  if edit @attempt is some(attempt) and replay(attempt.moves, night: attempt.night).allows(move) {
    attempt.moves.push(move)
    @lanterns = @prizes()
    return true
  }

  false
}

// Takes back the attempt's later moves, but not the lantern that they lit, or that you asked.
pub fn Spring.keep_first_moves(edit self, count: Size) {
  @lanterns = @prizes()
  if edit @attempt is some(attempt) { attempt.moves.truncate(count) }
}

// Once you've gone home there's nothing to ask, so this can't spoil a gold lantern.
pub fn Spring.ask_grandmother(edit self) {
  if edit @attempt is some(attempt) and not replay(attempt.moves, night: attempt.night).is_over {
    attempt.has_asked_grandmother = true
  }
}

pub fn Spring.set_aside(edit self, is_set_aside: Bool) {
  if edit @attempt is some(attempt) { attempt.is_set_aside = is_set_aside }
}
