// A plain model of the game, with two stacks in place of the ledger. It shares only the choice and
// effect of a reply with the game, and replies.tests has every case of those.
import ./courtesy { Kind, Offer, Visitor }
import ./game { Game, Move }
import ./ledger { Event, Incident }
import ./nights { Night }
import ./replies { after_reply, reply_to }
import ./stories { whole_night, whole_story }
import ./temper { Temper }

// Both are counted from 1.
type Meeting = evening(Int) | night(Int)

data Model {
  kappa_owes: List<Event> = [],
  you_owe: List<Kind> = [:greeting],
  temper: Temper = Temper { liking: 4, water: 9 },
  meeting: Meeting = :evening(1),
  said: Int = 0,
  has_the_floor: Bool = false,
  incidents: List<Incident> = [],
}

fn Model.please(edit self, steps: Int) {
  if 1 <= @temper.liking <= 9 { @temper.liking = (@temper.liking + steps).clamp(1, 9) }
}

fn Model.pay(edit self, offer: Offer, visitor: Visitor? = none) {
  @kappa_owes.push(:offered(offer, visitor))
  @has_the_floor = false
}

fn Model.speak(edit self) {
  @said += 1
  match @meeting {
    :evening(evening) => @interrupt_in_story(evening)
    :night(night) => @interrupt_in_spring(night)
  }
}

fn Model.interrupt_in_story(edit self, evening: Int) {
  match (evening, @said) {
    (1, 3) | (3, 2) | (4, 7) => @you_owe.push(:question)
    (2, 5) => @you_owe.push(:apology)
    (2, 3) => @pay(:bow, visitor: :ferryman)
    (3, 3) => @pay(:gift(:cucumber), visitor: :child)
    (4, 4) => @pay(:question, visitor: :monk)
    else => {}
  }
}

fn Model.interrupt_in_spring(edit self, night: Int) {
  match (night, @said) {
    (4, 4) | (6, 3) => @you_owe.push(:question)
    (2, 2) | (10, 2) | (12, 3) => @pay(:bow, visitor: :ferryman)
    (9, 3) => @pay(:gift(:cucumber), visitor: :child)
    (7, 2) => @pay(:question, visitor: :monk)
    else => {}
  }
}

fn Model.listen(edit self) {
  some(:offered(offer, _)) = @kappa_owes.pop() else panic("there's nothing to listen to")
  if reply_to(offer, @temper).adds is some(kind) { @you_owe.push(kind) }
  @temper = after_reply(offer, @temper)
  @has_the_floor = @kappa_owes.size > 0 and @temper.water > 0
  if @kappa_owes.is_empty() and @temper.water is 1..=8 {
    @incidents.push(:dived)
    @temper.water = 9
  }
}

fn Model.play(edit self, move: Move) {
  match move {
    :offer(offer) => {
      if @has_the_floor {
        @incidents.push(:cut_in)
        @please(-1)
      }

      @pay(offer)
      @speak()
    }
    :answer(manner) => {
      _ = @you_owe.pop() else panic("there's nothing to answer")
      @please(if manner == :gracious { 1 } else { -1 })
      @speak()
    }
    :listen => @listen()
    :refill => {
      @incidents.push(:refilled)
      @you_owe.push(:gift)
      @temper = Temper { liking: 10, water: 9 }
    }
    :bargain => {
      @incidents.push(:bargained)
      @temper = Temper { liking: 0, water: 9 }
    }
    :go_home => {
      @incidents.push(:went_home)
      :evening(evening) = @meeting else return
      if evening == 4 { return }
      @temper = Temper { liking: max(1, min(@temper.liking, 5) - @you_owe.size), water: 9 }
      @you_owe.push(:greeting)
      @meeting = :evening(evening + 1)
      @said = 0
      @has_the_floor = false
    }
  }
}

fn as_model(game: Game) -> Model {
  ledger = game.ledger
  Model {
    kappa_owes: ledger.pile(:kappa).map(id => ledger.events[id]),
    you_owe: ledger.pile(:you).map(id => ledger.gesture_at(id).kind),
    temper: game.temper,
    meeting: match game.occasion {
      :story(evening) => :evening(Int(evening) + 1)
      :spring(night) => :night(night.number())
    },
    said: game.burned,
    has_the_floor: game.is_replying,
    incidents: ledger.events.filter_map(event => if event is :happened(incident) {
      some(incident)
    } else {
      none
    }),
  }
}

test "the game agrees with the model after every move" (seed: u32) {
  var game = Game(), model = Model {}
  for move in whole_story(seed) {
    expect game.play(move)
    model.play(move)
    expect as_model(game) == model
    expect model.meeting is :evening(evening) and game.incense_left() == 6 + evening - model.said
  }
}

test "so does each spring night, from its own opening" (seed: u32) {
  for night in Night.all {
    var game = Game.in_spring(night), model = as_model(game)
    for move in whole_night(night, seed) {
      expect game.play(move)
      model.play(move)
      expect as_model(game) == model
      expect game.incense_left() == night.incense - model.said
    }
  }
}
