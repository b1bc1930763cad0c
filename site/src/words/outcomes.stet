// What's said of a night that's won or lost.
import ../rules/game { Game }
import ../rules/winning { Lantern, shortfalls, winning_mood }
import ./troubles { tale }

pub table lantern_name(lantern: Lantern?) -> Str {
  some(:gold)  => "Gold lantern"
  some(:paper) => "Paper lantern"
  none         => "No lantern"
}

// A sentence for each reason that going home loses the night.
pub fn reasons_lost(game: Game) -> List<Text> {
  shortfalls(game).map(reason => match reason {
    :unmended(trouble) => "{tale(trouble).title}: not mended."
    :you_owe(count) => "You still owe {count.with_noun("answer")}."
    :kappa_owes(count) => "The kappa still owes {count.with_noun("reply", "replies")}."
    :bargained => "You made a bargain."
    :low_mood => "Its mood is {game.temper.liking}, which is below {winning_mood}."
  })
}
