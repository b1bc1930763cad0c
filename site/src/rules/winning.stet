// How a spring night is won, and the lantern that a win lights.
import ./courtesy { Trouble }
import ./game { Game }

pub type Lantern = paper | gold

// A reason that going home loses the night.
pub type Shortfall = unmended(Trouble) | you_owe(Size) | kappa_owes(Size) | bargained | low_mood

pub const winning_mood = 4

pub fn shortfalls(game: Game) -> List<Shortfall> {
  // Every reason that holds is given, and no other.
  claim every reason: Shortfall {
    result.has(reason) == match reason {
      :unmended(trouble) => game.troubles().has(trouble) and not game.mended.has(trouble)
      :you_owe(count) => count > 0 and count == game.ledger.pile(:you).size
      :kappa_owes(count) => count > 0 and count == game.ledger.pile(:kappa).size
      :bargained => game.has_bargained
      :low_mood => game.temper.liking < 4
    }
  }

  parting = game.parting()
  var reasons = unmended(game).map(trouble => Shortfall.unmended(trouble))
  if parting.you_owe > 0 { reasons.push(:you_owe(parting.you_owe)) }
  if parting.kappa_owes > 0 { reasons.push(:kappa_owes(parting.kappa_owes)) }
  if game.has_bargained { reasons.push(:bargained) }
  if game.temper.liking < winning_mood { reasons.push(:low_mood) }
  reasons
}

pub fn unmended(game: Game) -> List<Trouble> {
  game.troubles().filter(trouble => not game.mended.has(trouble))
}

// Whether going home now wins the night, or has won it. You can't leave a dry kappa.
pub fn is_winning(game: Game) -> Bool {
  claim result
    == (not game.is_dry()
      and (every trouble in game.troubles() { game.mended.has(trouble) })
      and (every id: Size {
        not game.ledger.owes(:you, id) and not game.ledger.owes(:kappa, id)
      })
      and not game.has_bargained
      and game.temper.liking >= 4)

  not game.is_dry() and shortfalls(game).is_empty()
}

// No lantern is lit for a parting that the story would call a grudge.
pub proof fn a_win_parts_friends(game: Game) {
  claim if is_winning(game) { game.parting().ending().is_friendship }
}

// This is none until you've gone home, and if you lost.
pub fn lantern_earned(game: Game, has_asked_grandmother: Bool) -> Lantern? {
  claim (result is not none) == (game.occasion is :spring(_) and game.is_over and is_winning(game))
  claim if result is some(lantern) and game.occasion is :spring(night) {
    (lantern == :gold) == (game.burned == night.par and not has_asked_grandmother)
  }

  night = try game.occasion.night()
  if not game.is_over or not is_winning(game) { return none }
  if game.burned == night.par and not has_asked_grandmother { :gold } else { :paper }
}
