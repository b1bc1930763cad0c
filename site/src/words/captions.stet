// What the chart says would come of hearing the pile out.
import ../rules/courtesy { Trouble }
import ../rules/forecast { Step, forecast, heard_out }
import ../rules/game { Game }
import ./effects { farewell_effect }
import ./troubles { tale }

// There's only a verdict if the pile is empty or will spill. There's a `parting` only if going home
// would end the game.
pub data Caption { verdict: Text, dive: Text? = none, debts: Text? = none, parting: Text? = none }

// The sentences that follow the verdict, in order.
pub fn Caption.details(self) -> List<Text> {
  [@dive, @debts, @parting].filter_map(sentence => sentence)
}

// The detail that matters most, for where there's room for only one.
pub fn Caption.upshot(self) -> Text? {
  if @parting is none { @debts } else { @parting }
}

pub const too_dry = "It can’t answer until it has water."

pub fn caption(game: Game) -> Caption {
  steps = forecast(game)
  if steps.is_empty() or steps.any(step => step.reply == :spills) {
    return Caption { verdict: verdict(steps) }
  }

  heard = heard_out(game)
  dives = steps.any(step => step.dives)
  Caption {
    verdict: verdict(steps),
    dive: if dives { "It will then dive and fill its dish." } else { none },
    debts: "You would owe {heard.ledger.pile(:you).size.with_noun("answer")}.",
    parting: farewell_effect(heard),
  }
}

fn verdict(steps: [Step]) -> Text {
  last = steps.last() else return "It has nothing to answer."
  var outcomes = List<Text>()
  for step in steps {
    if step.reply == :spills { outcomes.push("It will spill!") }
    if step.offer is :request(trouble) { outcomes.push(outcome(trouble, step.reply.is_help())) }
  }

  if outcomes.is_empty() { "It will end up {last.after.mood().name}." } else { outcomes.join(" ") }
}

fn outcome(trouble: Trouble, helps: Bool) -> Text {
  "{tale(trouble).title}: it will {if helps { "help" } else { "refuse" }}."
}

// This is the same on every evening of the story, since "Take back" steps from one to another.
pub fn longest_verdict(game: Game) -> Text {
  troubles: List<Trouble> = if game.occasion is :story(_) { Trouble.all } else { game.troubles() }
  troubles.map(trouble => outcome(trouble, false)).join(" ")
}
