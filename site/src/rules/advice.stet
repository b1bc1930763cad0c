// What Grandmother advises in the story, which teaches the game as it's played. words/sayings.stet
// has how she says it.
import ./courtesy { Trouble }
import ./forecast { forecast, heard_out, is_safe, listened, stopping_point }
import ./game { Game }

// All that she says about listening or leaving has a case here, where the claims can see it.
pub type Advice =
  | hear_it_out(Prospect)
  | stop_partway(listens: Size, spills: Bool)
  | beware_of_listening(would_mend: Bool)
  | leave_to_keep_friendship(would_mend: Bool)
  | take_your_leave
  | hint(Hint)

// What you'd get by hearing the whole pile.
pub type Prospect = spill | favor | replies

// A hint never tells you to listen or to leave.
pub type Hint =
  | see_to_the_dish
  | use_your_favor
  | request(Trouble)
  | knack(Trouble)
  | apologize_before_request
  | answer_your_debts
  | apologize_before_parting

pub fn advice(game: Game) -> Advice {
  // She never urges you to hear out a pile that would leave a safe friendship unsafe.
  claim if is_safe(game) and not is_safe(heard_out(game)) { result is not :hear_it_out(_) }

  // She never tells you to leave when listening would mend a trouble and keep it safe.
  spec can_mend_safely = any times in 1..=game.ledger.pile(:kappa).size {
    is_safe(listened(game, times)) and listened(game, times).mended.size > game.mended.size
  }

  claim if can_mend_safely {
    result is not :leave_to_keep_friendship(_) | :take_your_leave
  }

  // If the whole pile would be too much, she says to stop partway instead.
  claim if can_mend_safely and not game.is_dry() and not is_safe(heard_out(game)) {
    result is :stop_partway(_, _)
  }

  // When all that's left is to listen or leave, she never talks you out of a friendship.
  claim if game.incense_left() == 0
      and is_safe(game)
      and not is_safe(heard_out(game))
      and not can_mend_safely {
    result is :leave_to_keep_friendship(_)
  }

  // These claims speak of `game`, and those of `stopping_point` call it the point after 0 listens.
  prove identical(listened(game, 0), game)

  usual = usual_advice(game)
  times = stopping_point(game) else return usual
  if times > 0 {
    spills = forecast(game).find_where(step => step.reply == :spills) is some(at) and at < times
    return :stop_partway(times, spills)
  }

  // With the last incense gone, you can't make up for a reply that sours the kappa or adds a debt.
  would_mend = heard_out(game).mended.size > game.mended.size
  if game.incense_left() == 0 { return :leave_to_keep_friendship(would_mend) }
  if usual is :hear_it_out(_) { :beware_of_listening(would_mend) } else { usual }
}

// Her advice when she has no friendship to guard.
fn usual_advice(game: Game) -> Advice {
  claim result is not :leave_to_keep_friendship(_)
  claim if result == :take_your_leave { not game.allows(:listen) and not game.is_dry() }

  if game.is_dry() { return :hint(:see_to_the_dish) }

  steps = forecast(game)
  if steps.any(step => step.reply == :spills) { return :hear_it_out(:spill) }
  if steps.any(step => step.reply.is_help()) { return :hear_it_out(:favor) }

  if game.incense_left() == 0 { return parting_advice(game) }
  trouble = game.troubles().last_where(trouble => not game.mended.has(trouble))
    else return parting_advice(game)
  if game.temper.mood() is :bitter | :grateful { return :hint(:use_your_favor) }
  if not game.is_request_waiting(trouble) { return :hint(:request(trouble)) }

  will_be_cross = steps.any(step => step.offer == :request(trouble) and step.after.mood() == :cross)
  if will_be_cross and trouble.mood != :cross { return :hint(:apologize_before_request) }
  :hint(:knack(trouble))
}

fn parting_advice(game: Game) -> Advice {
  if game.allows(:listen) { return :hear_it_out(:replies) }
  if game.allows(:answer(:gracious)) { return :hint(:answer_your_debts) }
  if game.temper.mood() == :cross and game.allows(:offer(:apology)) {
    return :hint(:apologize_before_parting)
  }

  :take_your_leave
}
