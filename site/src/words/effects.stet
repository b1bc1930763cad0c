// What a move would do to the kappa, as its button says it.
import ../rules/courtesy { Offer, Trouble }
import ../rules/forecast { can_request_after, farewell, if_answered_next, requests_waiting }
import ../rules/game { Game, Move }
import ../rules/ledger { Manner }
import ../rules/temper { Temper }
import ../rules/winning { is_winning }
import ./troubles { tale }

fn signed(change: Int) -> Text {
  if change < 0 { "−{-change}" } else { "+{change}" }
}

fn changes(before: Temper, after: Temper, adds_debt: Bool = false) -> Text {
  var parts = List<Text>()
  if after.liking != before.liking { parts.push("{signed(after.liking - before.liking)} mood") }
  if after.water != before.water { parts.push("{signed(after.water - before.water)} water") }
  if adds_debt { parts.push("+1 owed") }
  if parts.is_empty() { "no change" } else { parts.join(", ") }
}

pub fn offer_effect(game: Game, offer: Offer) -> Text {
  step = if_answered_next(game, offer) else return ""
  if step.reply == :spills { return "spills the dish" }
  effect = changes(game.temper, step.after, adds_debt: step.reply.adds is not none)
  if step.dives { "{effect}, then fills its dish" } else { effect }
}

pub fn answer_effect(game: Game, manner: Manner) -> Text {
  var answered = copy game
  if answered.play(:answer(manner)) { changes(game.temper, answered.temper) } else { "" }
}

// This is none if leaving now would only lead to another evening.
pub fn farewell_effect(game: Game) -> Text? {
  if game.occasion is :spring(_) {
    return if is_winning(game) { "You would win." } else { "You would not win." }
  }

  ending = try farewell(game)
  if ending.is_friendship { "You would part friends." } else { "You would not part friends." }
}

fn names(troubles: [Trouble]) -> Text {
  var titles = troubles.map(trouble => tale(trouble).title.lower_ascii())
  last = titles.pop() else return ""
  if titles.is_empty() { last } else { "{titles.join(", ")} and {last}" }
}

// Makes the `promise` of a choice over a dry dish only if there's a request that it could go to.
fn help_from(game: Game, choice: Move, promise: Str) -> Text {
  waiting = requests_waiting(game)
  if not waiting.is_empty() {
    "{promise}: {names(if choice == :refill { waiting[..1] } else { waiting })}."
  } else if can_request_after(game, choice) {
    "{promise}. You have yet to ask."
  } else {
    "No help can come of it tonight."
  }
}

pub fn refill_effect(game: Game) -> Text {
  help = help_from(game, :refill, "It will grant the next request that it reaches tonight")
  "It will be grateful. {help}"
}

pub fn bargain_effect(game: Game) -> Text {
  help = help_from(game, :bargain, "It must grant all your requests tonight")
  match game.occasion {
    :story(_) => "{help} It will bear a grudge to the end."
    :spring(_) => "{help} It will bear a grudge, and you will lose the night."
  }
}
