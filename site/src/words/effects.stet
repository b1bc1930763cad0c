// What a move would do to the kappa, as its button says it.
import ../rules/courtesy { Offer }
import ../rules/forecast { farewell, if_answered_next }
import ../rules/game { Game }
import ../rules/ledger { Manner }
import ../rules/temper { Temper }

fn signed(change: Int) -> Text {
  if change < 0 { "−{-change}" } else { "+{change}" }
}

fn changes(before: Temper, after: Temper, adds_debt: Bool = false) -> Text {
  var parts = List<Text>()
  if after.liking != before.liking { parts.push("{signed(after.liking - before.liking)} mood") }
  if after.water != before.water { parts.push("{signed(after.water - before.water)} water") }
  if adds_debt { parts.push("+1 owed") }
  if parts.is_empty() { "no change" } else { parts.join(", ") }
}

pub fn offer_effect(game: Game, offer: Offer) -> Text {
  step = if_answered_next(game, offer) else return ""
  if step.reply == :spills { return "spills the dish" }
  changes(game.temper, step.after, adds_debt: step.reply.adds is not none)
}

pub fn answer_effect(game: Game, manner: Manner) -> Text {
  var answered = copy game
  if answered.play(:answer(manner)) { changes(game.temper, answered.temper) } else { "" }
}

// This is none if leaving now wouldn't end the story.
pub fn farewell_effect(game: Game) -> Text? {
  ending = try farewell(game)
  if ending.is_friendship { "You would part friends." } else { "You would not part friends." }
}

pub fn refill_effect(_game: Game) -> Text {
  "It will be grateful, and grant the next request that it reaches tonight."
}

pub fn bargain_effect(_game: Game) -> Text {
  "It must grant all your requests tonight, and will bear a grudge to the end."
}
