// Finds a cheapest win on a spring night.
//
// A night has millions of positions, most of which differ only in what's buried in the pile. But it
// makes no difference which courtesy was paid until the kappa gets down to it. So the search pays
// blank ones, and chooses each as it's heard, which leaves only thousands of sketches to look at.
import ./courtesy { Gift, Offer, Trouble }
import ./game { Game, Move }
import ./ledger { Manner }
import ./occasion { Occasion }
import ./replies { after_reply, reply_to }
import ./temper { Temper, full_dish, grateful }
import ./winning { unmended, winning_mood }

// `moves` end with going home, and `marks` includes those that have already burned.
pub data Win { moves: List<Move>, marks: Size }

// Returns none if no win is left.
pub fn cheapest_win(game: Game) -> Win? {
  if game.is_over or game.has_bargained { return none }
  start = sketch(game)
  for marks in game.burned..=game.occasion.incense() {
    var tried = Set<Sketch>()
    if search(start, marks, edit tried) is some(steps) {
      return Win { moves: fill_in(steps) + [:go_home], marks }
    }
  }

  none
}

// All of a game that bears on winning it. A none in the kappa's pile is a blank.
data Sketch {
  occasion: Occasion,
  burned: Int,
  temper: Temper,
  pile: List<Offer?>,
  you_owe: Int,
  basket: List<Gift>,
  unmended: List<Trouble>,
  is_replying: Bool,
}

fn sketch(game: Game) -> Sketch {
  Sketch {
    occasion: game.occasion,
    burned: game.burned,
    temper: game.temper,
    pile: game.ledger.pile(:kappa).map(id => some(game.ledger.offer_at(id))),
    you_owe: game.ledger.pile(:you).size,
    basket: game.basket,
    unmended: unmended(game),
    is_replying: game.is_replying,
  }
}

// There's no bargain, since it always loses.
type Step = answer(Manner) | request(Trouble) | pay_blank | listen | hear_blank_as(Offer) | refill

const small_talk: List<Offer> =
  [Offer.bow, :compliment, :question, :apology] + Gift.all.map(gift => Offer.gift(gift))

// Of several wins that are as cheap, the search finds the one whose steps come first here.
const all_steps: List<Step> = [Step.refill, :answer(:gracious)]
  + Trouble.all.map(trouble => Step.request(trouble))
  + [Step.pay_blank, :listen]
  + small_talk.map(offer => Step.hear_blank_as(offer))
  + [Step.answer(:blunt)]

// The steps to a win that burns at most `marks` in all.
fn search(from: Sketch, marks: Int, edit tried: Set<Sketch>) -> List<Step>? {
  if from.fewest_marks() > marks or not tried.add(from) { return none }
  if from.is_winning() { return [] }
  for step in all_steps {
    next = from.after(step) else continue
    if search(next, marks, edit tried) is some(rest) { return [step] + rest }
  }

  none
}

// Going backward, each blank is heard before it's paid, so by then we know what it is.
fn fill_in(steps: [Step]) -> List<Move> {
  var moves = List<Move>(), chosen = List<Offer>()
  for step in reverse steps {
    if step is :hear_blank_as(offer) { chosen.push(offer) }
    moves.push(match step {
      :answer(manner) => :answer(manner)
      :request(trouble) => :offer(:request(trouble))
      :pay_blank => :offer(chosen.pop() else panic("a win leaves no blank unheard"))
      :listen | :hear_blank_as(_) => :listen
      :refill => :refill
    })
  }

  moves.reversed()
}

// Each answer that you owe and each request that you have yet to make will burn a mark. The ford
// can only be mended as a favor, so you'll also have to answer the pearl that comes with a refill.
fn Sketch.fewest_marks(self) -> Int {
  pearls = if @unmended.has(:ford) and @temper.mood() != :grateful { 1 } else { 0 }
  @burned + @you_owe + pearls + @unmended.count(trouble => not @is_request_waiting(trouble))
}

fn Sketch.is_request_waiting(self, trouble: Trouble) -> Bool { @pile.has(some(:request(trouble))) }

fn Sketch.is_winning(self) -> Bool {
  is_square = @pile.is_empty() and @you_owe == 0
  is_square and @unmended.is_empty() and @temper.liking >= winning_mood and @temper.water > 0
}

fn Sketch.allows(self, step: Step) -> Bool {
  if @temper.water == 0 { return step == :refill }
  may_speak = @burned < @occasion.incense()
  match step {
    :answer(_) => may_speak and @you_owe > 0
    :request(trouble) => may_speak and @unmended.has(trouble) and not @is_request_waiting(trouble)
    :pay_blank => may_speak
    :listen => @pile.last() is some(some(_))
    :hear_blank_as(:gift(gift)) => @pile.last() is some(none) and @basket.has(gift)
    :hear_blank_as(_) => @pile.last() is some(none)
    :refill => false
  }
}

// Returns none if the step isn't allowed.
fn Sketch.after(self, step: Step) -> Sketch? {
  if not @allows(step) { return none }
  var next = self
  match step {
    :answer(manner) => {
      next.you_owe -= 1
      next.temper = @temper.pleased(if manner == :gracious { 1 } else { -1 })
      next.burn_incense()
    }
    :request(trouble) => next.pay(:request(trouble))
    :pay_blank => next.pay(none)
    :listen => if @pile.last() is some(some(offer)) { next.hear(offer) }
    :hear_blank_as(offer) => {
      if offer is :gift(gift) and @basket.find(gift) is some(at) { _ = next.basket.remove(at) }
      next.hear(offer)
    }
    :refill => {
      next.you_owe += 1
      next.temper = grateful
    }
  }

  next
}

fn Sketch.pay(edit self, offer: Offer?) {
  if @is_replying { @temper = @temper.pleased(-1) }
  @is_replying = false
  @pile.push(offer)
  @burn_incense()
}

fn Sketch.burn_incense(edit self) {
  @burned += 1
  match @occasion.interruption(@burned) {
    some(:visitor(visitor)) => {
      @pile.push(visitor.offer)
      @is_replying = false
    }
    some(:kappa(_)) => @you_owe += 1
    none => {}
  }
}

fn Sketch.hear(edit self, offer: Offer) {
  _ = @pile.pop()
  reply = reply_to(offer, @temper)
  @temper = after_reply(offer, @temper)
  if offer is :request(trouble) and reply.is_help() { @unmended.retain(other => other != trouble) }
  if reply.adds is not none { @you_owe += 1 }
  @is_replying = not @pile.is_empty() and @temper.water > 0
  if @pile.is_empty() and @temper.water > 0 { @temper.water = full_dish }
}
