// How Grandmother words her advice. This can't see the game, so it can't change what she advises.
import ../rules/advice { Advice, Hint }
import ../rules/courtesy { Trouble }
import ./troubles { tale }

pub fn saying(advice: Advice) -> Text {
  match advice {
    :hear_it_out(:spill) => "Hear it out now, and it will bow itself dry."
    :hear_it_out(:favor) => "That pile is just right. Now hush, and listen."
    :hear_it_out(:replies) => "Let it finish. Listening costs no incense."
    :stop_partway(listens, spills) => {
      refilling = if spills { "refilling at any spill, " } else { "" }
      "Listen {how_often(listens)}, {refilling}and stop there."
    }
    :beware_of_listening(would_mend) => "Listening on would {gain(would_mend)}risk the friendship."
    :leave_to_keep_friendship(would_mend) =>
      "Listening on would {gain(would_mend)}cost the friendship. Leave now."
    :take_your_leave => "A good guest knows when to leave."
    :hint(hint) => hint_words(hint)
  }
}

fn gain(would_mend: Bool) -> Str {
  if would_mend { "mend a trouble, but " } else { "" }
}

table how_often(times: Size) -> Text {
  1    => "once"
  2    => "twice"
  3    => "three times"
  4    => "four times"
  5    => "five times"
  6    => "six times"
  7    => "seven times"
  8    => "eight times"
  9    => "nine times"
  else => "{times} times"
}

table hint_words(hint: Hint) -> Text {
  :see_to_the_dish          => "Anyone can be polite to the strong. Now we shall see."
  :use_your_favor           => "It can’t refuse you now. Ask!"
  :request(trouble)         => "A kappa answers the newest courtesy first. So ask about {tale(trouble).title.lower_ascii()}, and then pile courtesies on top."
  :knack(trouble)           => knack(trouble)
  :apologize_before_request => "A cross kappa scoffs at praise. Try an apology."
  :answer_your_debts        => "Answer what you owe before you go. A kappa forgets nothing."
  :apologize_before_parting => "Never leave a kappa cross. Apologize."
}

table knack(trouble: Trouble) -> Str {
  :sluice  => "Warm it up before it gets down to your request, and don’t slop its dish."
  :arm     => "Sake and bows lighten its head. Keep it fond of you, and stop short of a spill."
  :catfish => "A gourd or a blunt answer makes it cross. A bow or two takes the edge off its wisdom."
  :ford    => "Stack up bows, with something sweet on top. Only a warm kappa forgets its last drops."
}
