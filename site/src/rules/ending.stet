// How the story ends.
import json { Json }
import ./courtesy { Trouble }
import ./temper { Temper, mood_at }

pub table Ending   | is_friendship: Bool {
  festival         | true
  fish_at_the_door | true
  endless_bow      | true
  oath             | false
  empty_river      | false
}

pub Ending is Json

// A kappa that's left owing this many courtesies follows you home to return them.
pub const endless_pile = 5

// How things stand when you leave for the last time.
pub data Parting {
  temper: Temper,
  has_bargained: Bool,
  mended: Size,
  you_owe: Size,
  kappa_owes: Size,
}

pub fn Parting.ending(self) -> Ending {
  // A bargain is never forgiven. Otherwise it's your friend unless your debts leave it cross.
  claim result.is_friendship == (not @has_bargained and @temper.liking - @you_owe >= 4)

  if @has_bargained { return :oath }
  if mood_at(max(1, @temper.liking - @you_owe)) == :cross { return :empty_river }
  if @kappa_owes >= endless_pile { return :endless_bow }
  is_square = @you_owe == 0 and @kappa_owes == 0
  if is_square and @mended == Trouble.all.size { :festival } else { :fish_at_the_door }
}
