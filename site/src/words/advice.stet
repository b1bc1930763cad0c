// Your grandmother's advice, which teaches the game as it's played.
import ../rules/courtesy { Trouble }
import ../rules/forecast { forecast, heard_out, is_safe, listened, stopping_point }
import ../rules/game { Game }
import ./troubles { tale }

table knack(trouble: Trouble) -> Str {
  :sluice  => "Warm it up before it gets down to your request, and don’t slop its dish."
  :arm     => "Sake and bows lighten its head. Keep it fond of you, and stop short of a spill."
  :catfish => "A gourd or a blunt answer makes it cross. A bow or two takes the edge off its wisdom."
  :ford    => "Stack up bows, with something sweet on top. Only a warm kappa forgets its last drops."
}

// Her ways of urging you to hear the whole pile.
const hear_the_spill = "Hear it out now, and it will bow itself dry."
const hear_the_favor = "That pile is just right. Now hush, and listen."
const hear_the_rest = "Let it finish. Listening costs no incense."

fn urges_listening(words: Str) -> Bool {
  words == hear_the_spill or words == hear_the_favor or words == hear_the_rest
}

pub fn advice(game: Game) -> Text {
  // She never urges you to hear out a pile that would leave a safe friendship unsafe.
  claim if is_safe(game) and not is_safe(heard_out(game)) { not urges_listening(result) }

  // She never tells you to leave when listening would mend a trouble and keep it safe.
  spec can_mend_safely = any times in 1..=game.ledger.pile(:kappa).size {
    is_safe(listened(game, times)) and listened(game, times).mended.size > game.mended.size
  }

  claim if can_mend_safely {
    not result.ends_with("Leave now.") and not result.ends_with("when to leave.")
  }

  // If the whole pile would be too much, she says to stop partway instead.
  claim if can_mend_safely and not game.is_dry() and not is_safe(heard_out(game)) {
    result.ends_with("and stop there.")
  }

  // When all that's left is to listen or leave, she never talks you out of a friendship.
  claim if game.incense_left() == 0
      and is_safe(game)
      and not is_safe(heard_out(game))
      and not can_mend_safely {
    result.ends_with("cost the friendship. Leave now.")
  }

  prove identical(listened(game, 0), game)
  usual = usual_advice(game)
  times = stopping_point(game) else return usual
  if times > 0 {
    spills = forecast(game).find_where(step => step.reply == :spills) is some(at) and at < times
    refilling = if spills { "refilling at any spill, " } else { "" }
    return "Listen {how_often(times)}, {refilling}and stop there."
  }

  // With the last incense gone, you can't make up for a reply that sours the kappa or adds a debt.
  gain = if heard_out(game).mended.size > game.mended.size { "mend a trouble, but " } else { "" }
  if game.incense_left() == 0 {
    return "Listening on would {gain}cost the friendship. Leave now."
  }

  if urges_listening(usual) { "Listening on would {gain}risk the friendship." } else { usual }
}

table how_often(times: Size) -> Text {
  1    => "once"
  2    => "twice"
  3    => "three times"
  4    => "four times"
  5    => "five times"
  6    => "six times"
  7    => "seven times"
  8    => "eight times"
  9    => "nine times"
  else => "{times} times"
}

fn usual_advice(game: Game) -> Text {
  claim not result.ends_with("Leave now.")
  claim if result.ends_with("when to leave.") { not game.allows(:listen) and not game.is_dry() }

  if game.is_dry() {
    return "Anyone can be polite to the strong. Now we shall see."
  }

  steps = forecast(game)
  if steps.any(step => step.reply == :spills) { return hear_the_spill }

  if steps.any(step => step.reply.is_help()) { return hear_the_favor }

  if game.incense_left() == 0 { return parting_advice(game) }
  trouble = game.troubles().last_where(trouble => not game.mended.has(trouble))
    else return parting_advice(game)
  if game.temper.mood() is :bitter | :grateful { return "It can’t refuse you now. Ask!" }
  if not game.is_request_waiting(trouble) {
    return "A kappa answers the newest courtesy first. So ask about {tale(trouble).title.lower_ascii()}, and then pile courtesies on top."
  }

  will_be_cross = steps.any(step => step.offer == :request(trouble) and step.after.mood() == :cross)
  if will_be_cross and trouble.mood != :cross {
    return "A cross kappa scoffs at praise. Try an apology."
  }

  knack(trouble)
}

fn parting_advice(game: Game) -> Text {
  if game.allows(:listen) { return hear_the_rest }
  if game.allows(:answer(:gracious)) {
    return "Answer what you owe before you go. A kappa forgets nothing."
  }

  if game.temper.mood() == :cross and game.allows(:offer(:apology)) {
    return "Never leave a kappa cross. Apologize."
  }

  "A good guest knows when to leave."
}
