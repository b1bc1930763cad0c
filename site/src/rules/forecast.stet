// Looks ahead by playing on a copy of the game, so that you can plan.
import ./courtesy { Offer, Trouble }
import ./ending { Ending }
import ./game { Game, Move }
import ./replies { Reply, after_reply, reply_to }
import ./temper { Temper }

// `after` is as the reply leaves the kappa. If it then `dives`, it comes up with a full dish.
pub data Step { offer: Offer, reply: Reply, after: Temper, dives: Bool }

fn step(offer: Offer, temper: Temper, dives: Bool) -> Step {
  Step { offer, reply: reply_to(offer, temper), after: after_reply(offer, temper), dives }
}

// The replies that you'd hear if you listened until the pile or the dish was empty.
pub fn forecast(take game: Game) -> List<Step> {
  var steps = List<Step>()
  while game.allows(:listen) and game.ledger.top(:kappa) is some(top) {
    before = game.temper
    _ = game.play(:listen)
    dives = game.ledger.events.last() == :happened(:dived)
    steps.push(step(game.ledger.offer_at(top), before, dives))
  }

  steps
}

// What `offer` would do if you made it now and nothing buried it, or none if you can't make it.
pub fn if_answered_next(take game: Game, offer: Offer) -> Step? {
  is_at_bottom = game.ledger.top(:kappa) is none
  if not game.play(:offer(offer)) { return none }

  // A dive can only follow the last reply, and does so even if a visitor has to be answered first.
  step(offer, game.temper, is_at_bottom and forecast(game).any(heard => heard.dives))
}

// The game once you've heard the whole pile, refilling at any spill.
pub fn heard_out(take game: Game) -> Game {
  claim result.is_over or (result.ledger.top(:kappa) is none and not result.is_dry())
  claim result.occasion == old game.occasion and result.is_over == old game.is_over
  claim result.burned == old game.burned and result.has_bargained == old game.has_bargained

  while game.play(:listen) or game.play(:refill) {}

  game
}

// The ending that you'd get by leaving now, or none if you can't or that wouldn't end the story.
pub fn farewell(take game: Game) -> Ending? {
  claim (result is not none)
    == old (game.ending() is not none or (game.occasion == :story(:fourth) and not game.is_dry()))
  claim if result is some(ending) {
    ending.is_friendship == old game.parting().ending().is_friendship
  }

  _ = game.play(:go_home)
  game.ending()
}

// Whether you'd part friends tonight if you answered graciously for as long as you could, and left.
pub fn is_safe(take game: Game) -> Bool {
  claim if old (game.is_dry() and not game.is_over) { not result }
  claim if old game.incense_left() == 0 { result == (farewell(old game)?.is_friendship == true) }

  while game.play(:answer(:gracious)) {}

  farewell(game)?.is_friendship == true
}

// The game once you've listened this many times, refilling at any spill.
pub spec fn listened(game: Game, times: Int) -> Game {
  claim if not game.allows(:listen) and not game.allows(:refill) { identical(result, game) }

  if times <= 0 { game } else { heard_once(listened(game, times - 1)) }
}

fn heard_once(take game: Game) -> Game {
  _ = game.play(:listen)
  _ = game.play(:refill)
  game
}

// How many times to listen if the whole pile would leave the friendship unsafe. Of the points on
// the way at which it's safe, that's the earliest with the most troubles mended, and 0 is this one.
// This is none until a dry dish has been seen to.
pub fn stopping_point(game: Game) -> Size? {
  spec size = game.ledger.pile(:kappa).size

  claim (result is none)
    == (game.allows(:refill)
      or is_safe(heard_out(game))
      or every times in 0..=size { not is_safe(listened(game, times)) })
  claim if result is some(stop) { stop <= size and is_best_stop(game, stop, size) }

  if game.allows(:refill) or is_safe(heard_out(game)) { return none }
  var later = game, best: Size? = none, most_mended = 0
  for times in 0..=game.ledger.pile(:kappa).size {
    invariant identical(later, listened(game, times))
    invariant if best is some(stop) {
      stop < times
        and most_mended == listened(game, stop).mended.size
        and is_best_stop(game, stop, times - 1)
    } else {
      every earlier in 0..times { not is_safe(listened(game, earlier)) }
    }

    if (best is none or later.mended.size > most_mended) and is_safe(copy later) {
      best = times
      most_mended = later.mended.size
    }

    later = heard_once(later)
  }

  best
}

// It's safe to stop there, and no other safe point up to `last` mends more, or as much but sooner.
spec fn is_best_stop(game: Game, stop: Int, last: Int) -> Bool {
  mended = listened(game, stop).mended.size
  is_safe(listened(game, stop)) and every other in 0..=last {
    if is_safe(listened(game, other)) {
      listened(game, other).mended.size < mended
        or (listened(game, other).mended.size == mended and stop <= other)
    }
  }
}

// The troubles whose requests are on the kappa's pile, in the order that it will reach them.
pub fn requests_waiting(game: Game) -> List<Trouble> {
  claim every trouble: Trouble { result.has(trouble) == game.is_request_waiting(trouble) }

  offers = game.ledger.pile(:kappa).reversed().map(id => game.ledger.offer_at(id))
  offers.filter_map(offer => if offer is :request(trouble) { some(trouble) } else { none })
}

// Whether you could make a new request once you'd made `move`.
pub fn can_request_after(take game: Game, move: Move) -> Bool {
  game.play(move) and Trouble.all.any(trouble => game.allows(:offer(:request(trouble))))
}
