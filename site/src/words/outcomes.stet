// What's said of going home: the warning beforehand, and how a night was won or lost.
import ../rules/forecast { farewell }
import ../rules/game { Game }
import ../rules/occasion { Occasion }
import ../rules/winning { Lantern, shortfalls, winning_mood }
import ./effects { farewell_effect }
import ./troubles { tale }

pub table lantern_name(lantern: Lantern?) -> Str {
  some(:gold)  => "Gold lantern"
  some(:paper) => "Paper lantern"
  none         => "No lantern"
}

fn your_debts(count: Size) -> Text { "You still owe {count.with_noun("answer")}" }
fn its_debts(count: Size) -> Text { "The kappa still owes {count.with_noun("reply", "replies")}" }

// A sentence for each reason that going home loses the night.
pub fn reasons_lost(game: Game) -> List<Text> {
  shortfalls(game).map(reason => match reason {
    :unmended(trouble) => "{tale(trouble).title}: not mended."
    :you_owe(count) => "{your_debts(count)}."
    :kappa_owes(count) => "{its_debts(count)}."
    :bargained => "You made a bargain."
    :low_mood => "Its mood is {game.temper.liking}, which is below {winning_mood}."
  })
}

// A sentence for each thing that going home would leave unfinished in the story.
fn loose_ends(game: Game) -> List<Text> {
  parting = game.parting()
  var notes = List<Text>()
  if parting.you_owe > 0 {
    notes.push("{your_debts(parting.you_owe)}, and each will cost 1 mood.")
  }

  if parting.kappa_owes > 0 { notes.push("{its_debts(parting.kappa_owes)}.") }
  if game.incense_left() > 0 { notes.push("The incense is still burning.") }
  notes
}

pub fn leaving_question(occasion: Occasion) -> Str {
  if occasion == :story(:fourth) { "Part for the winter?" } else { "Go home for the night?" }
}

// This is none if you can go home without being asked first.
pub fn leaving_warning(game: Game) -> Text? {
  var notes = if game.occasion is :spring(_) { reasons_lost(game) } else { loose_ends(game) }

  // A grudge is reason enough to ask first, and a friendship isn't.
  if notes.is_empty() and farewell(game)?.is_friendship != false { return none }
  if farewell_effect(game) is some(effect) { notes.insert(0, effect) }
  notes.join(" ")
}
