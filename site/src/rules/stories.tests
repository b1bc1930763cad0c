// Whole stories for generated tests. A plain list of random moves goes home too soon to pile much
// up, and almost never empties the dish.
import random
import ./courtesy { Gift, Offer, Trouble }
import ./game { Game, Move, replay }
import ./nights { Night }
import ./search { cheapest_win }

pub const all_moves: List<Move> = [
  Move.listen,
  :refill,
  :bargain,
  :go_home,
  :answer(:gracious),
  :answer(:blunt),
]
  + [Move.offer(:bow), :offer(:compliment), :offer(:question), :offer(:apology)]
  + Gift.all.map(gift => Move.offer(:gift(gift)))
  + Trouble.all.map(trouble => Move.offer(:request(trouble)))

// Three evenings of answering the greeting and going home, and then the fourth greeting's answer.
pub const last_evening: List<Move> =
  List.filled_by(7, at => if at % 2 == 0 { Move.answer(:gracious) } else { :go_home })

pub fn offers(count: Size, offer: Offer) -> List<Move> { List.filled(count, Move.offer(offer)) }
pub fn listens(count: Size) -> List<Move> { List.filled(count, Move.listen) }

table weight(move: Move) -> Size {
  :offer(:bow) or :answer(:gracious) => 12
  :listen                            => 8
  :offer(_) or :refill               => 3
  else                               => 1
}

fn weighted_choice(edit rng: random.Rng, moves: [Move]) -> Move {
  choices = moves.flat_map(move => List.filled(weight(move), move))
  choices[rng.below(choices.size)]
}

// The moves of a polite player who bows a lot, from the first greeting to the farewell.
pub fn whole_story(seed: u32) -> List<Move> { to_the_end(Game(), seed) }

pub fn whole_night(night: Night, seed: u32) -> List<Move> {
  to_the_end(Game.in_spring(night), seed)
}

fn to_the_end(take game: Game, seed: u32) -> List<Move> {
  var rng = random.new(seed), moves = List<Move>()
  while not game.is_over {
    move = weighted_choice(edit rng, all_moves.filter(move => game.allows(move)))
    _ = game.play(move)
    moves.push(move)
  }

  moves
}

// The moves of a player who comes to the last evening as a friend, talks until the incense is gone,
// and only then listens. Few whole stories have that much riding on their last pile.
pub fn late_pile(seed: u32) -> List<Move> {
  var rng = random.new(seed), game = replay(last_evening), moves = last_evening
  while game.incense_left() > 0 {
    things_to_say = all_moves.filter(move => move is :offer(_) | :answer(_) and game.allows(move))
    move = weighted_choice(edit rng, things_to_say)
    _ = game.play(move)
    moves.push(move)
  }

  moves + hearing_out(game)
}

// The moves that hear the whole pile, refilling at any spill.
pub fn hearing_out(take game: Game) -> List<Move> {
  var moves = List<Move>()
  for _ in game.ledger.pile(:kappa) {
    for move in [Move.listen, :refill] {
      if game.play(move) { moves.push(move) }
    }
  }

  moves
}

// Each point of a whole story and of a late pile, as the moves that lead there.
pub fn moments(seed: u32) -> List<List<Move>> {
  var found = List<List<Move>>()
  for story in [whole_story(seed), late_pile(seed) + [:go_home]] {
    for count in 0..story.size { found.push(story[..count]) }
  }

  found
}

// Each point of a night, until going home. This player mostly takes Grandmother's advice, so as to
// come near enough to a win to throw it away.
pub fn night_moments(night: Night, seed: u32) -> List<Game> {
  var rng = random.new(seed), game = Game.in_spring(night), found = List<Game>()
  while not game.is_over {
    found.push(game)
    choices = all_moves.filter(move => move != :go_home and game.allows(move))
    stray = if choices.is_empty() { Move.go_home } else { choices[rng.below(choices.size)] }
    move = if rng.below(4) > 0 and cheapest_win(game) is some(win) { win.moves[0] } else { stray }
    expect game.play(move)
  }

  found
}

test "the stories often empty the dish, and then go both ways" {
  stories = List.filled_by(100, seed => whole_story(u32(seed)))
  expect stories.count(moves => moves.has(:refill)) >= 10
  expect stories.count(moves => moves.has(:bargain)) >= 10
}

test "the late piles often cost a friendship, with and without a mending or a spill" {
  var found = List<(Bool, Bool)>()
  for seed in 0..300 {
    talk = late_pile(u32(seed))[..last_evening.size + 9]
    hearing = hearing_out(replay(talk))
    (left, stayed) = (replay(talk + [:go_home]), replay(talk + hearing + [:go_home]))
    if left.ending()?.is_friendship == true and stayed.ending()?.is_friendship == false {
      found.push((stayed.mended != left.mended, hearing.has(:refill)))
    }
  }

  for mends in [true, false] {
    for spills in [true, false] { expect found.has((mends, spills)) }
  }
}
