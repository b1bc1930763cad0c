// The game: which moves you have, and what each one does.
import json { Json }
import ./courtesy { Gesture, Gift, Kind, Offer, Trouble }
import ./ending { Ending, Parting }
import ./evenings { Evening }
import ./ledger { Event, Ledger, Manner, favors_due, was_bargained, was_granted }
import ./nights { Night, night_troubles, opening_gestures, opening_offers }
import ./occasion { Occasion }
import ./replies { after_reply, reply_to }
import ./temper { Temper, bitter, full_dish, grateful }

pub type Move = offer(Offer) | answer(Manner) | listen | refill | bargain | go_home

pub Move is Json

pub type Game {
  pub readonly ledger: Ledger = Ledger(),
  pub readonly occasion: Occasion = :story(:first),
  pub readonly burned: Size = 0,
  pub readonly temper: Temper = Temper { liking: 4, water: full_dish },
  pub readonly basket: List<Gift> = [],
  pub readonly mended: List<Trouble> = [],

  // The kappa has begun on its pile and hasn't reached the bottom, so to add to it is to cut in.
  pub readonly is_replying: Bool = false,
  pub readonly has_bargained: Bool = false,
  pub readonly is_over: Bool = false,
}
  claim @burned <= @occasion.incense()
  // The bargain that it holds against you is one that's on the record.
  claim @has_bargained == was_bargained(@ledger.events)
  // It's grateful or bitter, and so can't refuse you, just while you have favors coming.
  claim match favors_due(@ledger.events) {
    :one_favor => @temper.mood() == :grateful
    :every_favor => @temper.mood() == :bitter and @temper.water > 0
    :no_favor => @temper.mood() is :cross | :wary | :warm
  }
  // A trouble is mended just when the kappa has said yes to it, so it can never come undone.
  claim every trouble: Trouble { @mended.has(trouble) == was_granted(@ledger.events, trouble) }
  // None is mended twice, so four entries mean that the village is whole.
  claim every later in 0..@mended.size {
    every earlier in 0..later { @mended[earlier] != @mended[later] }
  }
  // A request waits on its pile only for a trouble that isn't mended, and only once.
  claim every id in 0..@ledger.events.size {
    if @ledger.open_request(id) is some(trouble) {
      not @mended.has(trouble)
        and every earlier in 0..id { @ledger.open_request(earlier) != trouble }
    }
  }
  // What has happened is never rewritten, so a settled courtesy can't open again.
  claim every pub method {
    every at, event in old @ledger.events { @ledger.events.get(at) == event }
  }

pub fn Game.new() -> Game {
  claim result.ledger.events == [Event.gestured(:good_evening)]
  claim not result.is_replying

  var game = Game {}
  game.begin(:first)
  game
}

pub fn Game.in_spring(night: Night) -> Game {
  claim result.occasion == :spring(night) and result.burned == 0 and result.mended.is_empty()
  claim not result.is_replying and not result.has_bargained and not result.is_over

  var ledger = Ledger()
  for offer in opening_offers(night) { ledger.offer(offer) }
  for gesture in opening_gestures(night) { ledger.gesture(gesture) }

  Game {
    ledger,
    occasion: :spring(night),
    temper: Temper { liking: night.liking, water: night.water },
    basket: if night.gift is some(gift) { [gift] } else { [] },
  }
}

// The game that these moves lead to, in the story or on a spring night. Any that aren't allowed are
// passed over.
pub fn replay(moves: [Move], night: Night? = none) -> Game {
  // The other claims are about calls that return. This makes them cover every list of moves.
  claim never panics
  claim terminates
  claim result.occasion.night() == night
  claim identical(result, played(moves, night))

  var game = if night is some(chosen) { Game.in_spring(chosen) } else { Game() }
  for at, move in moves {
    invariant identical(game, played(moves[..at], night))

    _ = game.play(move)
  }

  game
}

// The opening, and then each move in turn.
pub spec fn played(moves: [Move], night: Night?) -> Game {
  if moves.is_empty() {
    return if night is some(chosen) { Game.in_spring(chosen) } else { Game() }
  }

  after_move(played(moves[..moves.size - 1], night), moves[moves.size - 1])
}

// A spec function can't call `Game.play` itself, as that edits the game.
fn after_move(take game: Game, move: Move) -> Game {
  _ = game.play(move)
  game
}

pub fn Game.incense_left(self) -> Size { @occasion.incense() - @burned }
pub fn Game.is_dry(self) -> Bool { @temper.water == 0 }

pub fn Game.troubles(self) -> List<Trouble> { @occasion.troubles() }

// Whether a request about `trouble` is on the kappa's pile.
pub fn Game.is_request_waiting(self, trouble: Trouble) -> Bool {
  claim result == any id: Size { @ledger.open_request(id) == trouble }

  @ledger.pile(:kappa).any(id => @ledger.offer_at(id) == :request(trouble))
}

pub fn Game.parting(self) -> Parting {
  Parting {
    temper: @temper,
    has_bargained: @has_bargained,
    mended: @mended.size,
    you_owe: @ledger.pile(:you).size,
    kappa_owes: @ledger.pile(:kappa).size,
  }
}

pub fn Game.ending(self) -> Ending? {
  spec you_owe = @ledger.pile(:you).size
  spec kappa_owes = @ledger.pile(:kappa).size
  spec is_whole = every trouble: Trouble { @mended.has(trouble) }

  claim never panics

  // Only the story has endings.
  claim (result is none) == (not @is_over or @occasion is :spring(_))

  // You part friends just when you never bargained, and your debts don't leave it cross.
  claim if result is some(ending) {
    ending.is_friendship == (not @has_bargained and @temper.liking - you_owe >= 4)
  }

  // Each ending is earned as the gallery's clue says. That leaves one friendship and one grudge.
  claim if result is some(ending) {
    (ending == :oath) == @has_bargained
      and (ending == :endless_bow) == (ending.is_friendship and kappa_owes >= 5)
      and (ending == :festival) == (ending.is_friendship and is_whole and you_owe + kappa_owes == 0)
  }

  proof four_different_are_all(@mended)
  if @is_over and @occasion is :story(_) { @parting().ending() } else { none }
}

proof fn four_different_are_all(troubles: [Trouble]) {
  require every later in 0..troubles.size {
    every earlier in 0..later { troubles[earlier] != troubles[later] }
  }

  claim (troubles.size == 4) == every trouble: Trouble { troubles.has(trouble) }
}

fn Game.can_offer(self, offer: Offer) -> Bool {
  match offer {
    :gift(gift) => @basket.has(gift)
    :request(trouble) =>
      @troubles().has(trouble) and not @mended.has(trouble) and not @is_request_waiting(trouble)
    else => true
  }
}

pub fn Game.allows(self, move: Move) -> Bool {
  if @is_over { return false }
  if @is_dry() { return move is :refill | :bargain }
  match move {
    :offer(offer) => @incense_left() > 0 and @can_offer(offer)
    :answer(_) => @incense_left() > 0 and @ledger.top(:you) is not none
    :listen => @ledger.top(:kappa) is not none
    :refill | :bargain => false
    :go_home => true
  }
}

// Returns false if the move isn't allowed.
pub fn Game.play(edit self, move: Move) -> Bool {
  spec before = old @ledger.events

  claim never panics
  claim result == old @allows(move)
  claim result or identical(self, old self)

  // Every courtesy that you pay opens a new debt, which follows the note of your cutting in.
  spec paid_at = before.size + (if old @is_replying { 1 } else { 0 })

  claim if result and move is :offer(offer) {
    @ledger.events.get(paid_at) == Event.offered(offer, none) and @ledger.owes(:kappa, paid_at)
  }

  // A courtesy of yours cuts in from when it has replied and still owes, until it spills, someone
  // adds to its pile or the evening ends.
  claim if result and not @is_over {
    @is_replying == match move {
      :listen => @ledger.top(:kappa) is not none and @temper.water > 0
      :answer(_) => old @is_replying and @ledger.events.last() is not some(:offered(_, _))
      :refill | :bargain => old @is_replying
      :offer(_) | :go_home => false
    }
  }

  // You're never blamed for a bargain that you didn't make, or let off one that you did.
  claim @has_bargained == (old @has_bargained or (result and move == :bargain))

  // When you listen, the top of its pile is answered from the mood and water that it has right now.
  claim if result and move == :listen {
    old @ledger.top(:kappa) is some(top)
      and @ledger.events.get(before.size)
        == Event.replied(top, old @temper, reply_to((old @ledger).offer_at(top), old @temper))
  }

  // When you answer, the top of your pile is settled, in the manner that you chose.
  claim if result and move is :answer(manner) {
    old @ledger.top(:you) is some(top)
      and @ledger.events.get(before.size) == Event.answered(top, manner)
  }

  // Nothing else is ever settled, on either side, and no refill, meeting or slight is made up.
  claim every at in before.size..@ledger.events.size {
    match @ledger.events[at] {
      :answered(_, _) => move is :answer(_) and at == before.size
      :replied(_, _, _) => move == :listen and at == before.size
      :met_again(_) => move == :go_home and at == before.size + 1
      :happened(:refilled) => move == :refill and at == before.size
      :happened(:cut_in) => move is :offer(_) and old @is_replying and at == before.size
      else => true
    }
  }

  // So a debt of yours can't slip away, and go unrecalled.
  claim every id: Size {
    if (old @ledger).owes(:you, id) and not @ledger.owes(:you, id) {
      move is :answer(_) and old @ledger.top(:you) == id
    }
  }

  // No courtesy is paid in your name, and the kappa and the visitors add one at most.
  claim every at in before.size..@ledger.events.size {
    match @ledger.events[at] {
      :offered(_, none) => move is :offer(_) and at == paid_at
      :offered(_, _) | :gestured(_) => at == added_at(move, before, @ledger.events)
      else => true
    }
  }

  // That's the interruption that's due, what a reply adds, thanks for a refill, or a new greeting.
  claim if result {
    added = @ledger.events.get(added_at(move, before, @ledger.events))
    adds_none = added is not some(:offered(_, some(_)) | :gestured(_))
    match move {
      :offer(_) | :answer(_) => match @occasion.interruption(@burned) {
        some(:visitor(visitor)) => added == Event.offered(visitor.offer, visitor)
        some(:kappa(gesture)) => added == Event.gestured(gesture)
        none => adds_none
      }
      :listen => if @ledger.events.get(before.size) is some(:replied(_, _, reply))
          and reply.adds is some(kind) {
        added is some(:gestured(gesture)) and gesture.kind == kind
      } else {
        adds_none
      }
      :refill => added == Event.gestured(:pearl)
      :go_home if not @is_over =>
        @occasion is :story(evening) and added == Event.gestured(evening.greeting)
      :go_home | :bargain => adds_none
    }
  }

  // When you go home, the next meeting opens by recalling just what you owed as you left.
  spec is_last = old @occasion is :story(:fourth) | :spring(_)

  claim if result and move == :go_home and not is_last {
    @ledger.events.get(before.size + 1) is some(:met_again(recalled))
      and every id: Size { recalled.has(id) == (old @ledger).owes(:you, id) }
  }

  // Only going home ends an evening, and the game ends with the fourth or with a spring night.
  spec has_left = result and move == :go_home

  claim @is_over == (old @is_over or (has_left and is_last))
  claim if has_left and not @is_over {
    old @occasion is :story(left) and @occasion is :story(next) and Int(next) == Int(left) + 1
  } else {
    @occasion == old @occasion
  }

  // Speaking burns one mark of incense, and each evening lights a new stick.
  spec is_new_evening = has_left and not is_last
  spec has_spoken = result and move is :offer(_) | :answer(_)

  claim @burned
    == if is_new_evening {
      0
    } else {
      old @burned + (if has_spoken { 1 } else { 0 })
    }

  // A gift leaves the basket just when it's given, and each evening adds its own.
  claim every gift: Gift {
    brought = if is_new_evening and @occasion is :story(evening) and evening.gift == gift {
      1
    } else {
      0
    }

    given = if result and move == :offer(:gift(gift)) { 1 } else { 0 }
    @basket.count_of(gift) == (old @basket).count_of(gift) + brought - given
  }

  // Each move does just this to its mood and water.
  claim if result {
    match move {
      :offer(_) => @temper == (old @temper).pleased(if old @is_replying { -1 } else { 0 })
      :answer(:gracious) => @temper == (old @temper).pleased(1)
      :answer(:blunt) => @temper == (old @temper).pleased(-1)
      :listen => follows_reply(old self, self)
      :refill => @temper.mood() == :grateful and @temper.water == full_dish
      :bargain => @temper.mood() == :bitter and @temper.water == full_dish
      :go_home if @is_over => @temper == old @temper
      :go_home => @temper == (old @temper).next_evening(old @ledger.pile(:you).size)
    }
  }

  // No move leaves it dry, except hearing a warm or grateful kappa return a bow with a low dish.
  claim if result {
    (@temper.water == 0)
      == (move == :listen
        and old @ledger.top(:kappa) is some(top)
        and (old @ledger).offer_at(top) == :bow
        and old @temper.liking >= 7
        and old @temper.water <= 3)
  }

  // A trouble is mended just by hearing its request answered, with a favor due or in its own mood
  // and dish. Then it stays mended.
  claim every trouble: Trouble {
    is_heard = result
      and move == :listen
      and old @ledger.top(:kappa) is some(top)
      and (old @ledger).offer_at(top) == :request(trouble)
    is_willing = favors_due(before) != :no_favor
      or (trouble.mood == old @temper.mood() and trouble.dish == old @temper.dish())
    @mended.has(trouble) == ((old @mended).has(trouble) or (is_heard and is_willing))
  }

  if not @allows(move) { return false }
  match move {
    :offer(offer) => @offer(offer)
    :answer(manner) => @answer(manner)
    :listen => @listen()
    :refill => @refill()
    :bargain => @bargain()
    :go_home => @go_home()
  }

  true
}

// Its mood and water are as its reply left them, except that it fills its dish once it owes
// nothing.
spec fn follows_reply(before: Game, after: Game) -> Bool {
  top = before.ledger.top(:kappa) else return false
  if before.temper.water == 0 { return false }
  replied = after_reply(before.ledger.offer_at(top), before.temper)
  dives = after.ledger.top(:kappa) is none and replied.water > 0
  after.temper.liking == replied.liking
    and after.temper.water == if dives { full_dish } else { replied.water }
}

// Where a move records a courtesy that isn't yours: straight after a reply, and otherwise last.
spec fn added_at(move: Move, before: [Event], after: [Event]) -> Int {
  if move == :listen { before.size + 1 } else { after.size - 1 }
}

// You're never stuck, and however late it is, a kappa that can stand will return what it owes.
pub proof fn is_never_stuck(game: Game, id: Size) {
  claim game.is_over or game.allows(:go_home) or (game.allows(:refill) and game.allows(:bargain))
  claim if game.ledger.owes(:kappa, id) and not game.is_over and not game.is_dry() {
    game.allows(:listen)
  }
}

// Nothing can be said or heard after the farewell, so an ending can't turn into another.
pub proof fn the_end_is_final(game: Game, move: Move) {
  claim if game.is_over { not game.allows(move) }
}

// You have a kappa at your mercy only when it's dry, and then you can't do anything else.
pub proof fn mercy_needs_a_dry_dish(game: Game, move: Move) {
  claim if game.allows(move) { (move is :refill | :bargain) == (game.temper.water == 0) }
}

// While the incense burns, you can answer what you owe, give what you have, and ask about any
// trouble that has come to light and isn't mended or waiting.
pub proof fn may_speak_while_incense_burns(game: Game, manner: Manner, offer: Offer) {
  spec may_speak =
    not game.is_over and game.temper.water > 0 and game.burned < game.occasion.incense()

  claim game.allows(:answer(manner)) == (may_speak and any id: Size { game.ledger.owes(:you, id) })
  claim game.allows(:offer(offer))
    == (may_speak and match offer {
      :gift(gift) => game.basket.has(gift)
      :request(trouble) => has_come_to_light(trouble, game.occasion)
        and not game.mended.has(trouble)
        and not game.is_request_waiting(trouble)
      else => true
    })
}

spec fn has_come_to_light(trouble: Trouble, occasion: Occasion) -> Bool {
  match occasion {
    :story(evening) => Int(trouble) <= Int(evening)
    :spring(night) => night_troubles(night).has(trouble)
  }
}

fn Game.begin(edit self, evening: Evening) {
  @occasion = :story(evening)
  @burned = 0
  @is_replying = false
  @basket.push(evening.gift)
  @ledger.gesture(evening.greeting)
}

fn Game.offer(edit self, offer: Offer) {
  proved require @allows(:offer(offer))

  prove if offer is :request(trouble) {
    not @mended.has(trouble) and every id: Size { @ledger.open_request(id) != trouble }
  }

  if @is_replying {
    @ledger.note(:cut_in)
    @temper = @temper.pleased(-1)
    @is_replying = false
  }

  if offer is :gift(gift) and @basket.find(gift) is some(at) { _ = @basket.remove(at) }
  @ledger.offer(offer)
  @burn_incense()
}

fn Game.answer(edit self, manner: Manner) {
  _ = @ledger.answer(manner)
  @temper = @temper.pleased(if manner == :gracious { 1 } else { -1 })
  @burn_incense()
}

fn Game.burn_incense(edit self) {
  require @burned < @occasion.incense()

  @burned += 1
  match @occasion.interruption(@burned) {
    some(:visitor(visitor)) => {
      @ledger.offer(visitor.offer, visitor: visitor)
      @is_replying = false
    }
    some(:kappa(gesture)) => @ledger.gesture(gesture)
    none => {}
  }
}

fn Game.listen(edit self) {
  proved require @allows(:listen)

  claim follows_reply(old self, self)

  @reply()
  @is_replying = @ledger.top(:kappa) is not none and not @is_dry()

  // Only its debts keep it on the bank.
  if @ledger.top(:kappa) is none and 0 < @temper.water < full_dish {
    @ledger.note(:dived)
    @temper.water = full_dish
  }
}

fn Game.reply(edit self) {
  proved require @allows(:listen)

  claim old @ledger.top(:kappa) is some(top)
    and @temper == after_reply((old @ledger).offer_at(top), old @temper)

  offer = @ledger.reply(@temper) else return
  reply = reply_to(offer, @temper)
  @temper = after_reply(offer, @temper)
  if offer is :request(trouble) and reply.is_help() { @mended.push(trouble) }
  if reply.adds is some(kind) { @ledger.gesture(spare_gesture(@ledger, kind)) }
}

// The kappa doesn't repeat itself until it has to.
fn spare_gesture(ledger: Ledger, kind: Kind) -> Gesture {
  spares = Gesture.all.filter(gesture => gesture.is_spare and gesture.kind == kind)
  least_used = spares.min_by(gesture => ledger.events.count(event => event == :gestured(gesture)))
  least_used else panic("the kappa has no spare courtesy of this kind")
}

fn Game.refill(edit self) {
  @ledger.note(:refilled)
  @ledger.gesture(:pearl)
  @temper = grateful
}

fn Game.bargain(edit self) {
  @ledger.note(:bargained)
  @has_bargained = true
  @temper = bitter
}

fn Game.go_home(edit self) {
  @ledger.note(:went_home)
  if @occasion.next() is some(next) {
    @temper = @temper.next_evening(@ledger.pile(:you).size)
    @ledger.meet_again()
    @begin(next)
  } else {
    @is_over = true
  }
}
