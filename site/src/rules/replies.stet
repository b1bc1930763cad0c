// How the kappa chooses a reply, and what the reply does to it.
import ./courtesy { Kind, Offer, Trouble }
import ./temper { Dish, Mood, Temper, full_dish }

// `adds` is the kind of courtesy that the kappa can't help adding, which you then owe it for.
pub table Reply     | liking: Int | water: Int | adds: Kind? {
  nods              | 0           | -1         | none
  bows              | 0           | -2         | none
  bows_deeply       | 0           | -3         | none
  bows_and_wonders  | -1          | -3         | none
  guards_dish       | -1          | 0          | none
  spills            | 0           | -3         | none
  scoffs            | -1          | 0          | none
  demurs            | 1           | 0          | none
  blushes           | 2           | 0          | :compliment
  swoons            | 3           | 0          | :compliment
  snaps             | 0           | 0          | none
  chats             | 2           | 0          | :question
  stalls            | 0           | 2          | none
  forgives          | 3           | 0          | none
  protests          | 1           | -1         | :apology
  stays_cold        | 0           | 0          | none
  eats_crossly      | 2           | 0          | none
  feasts            | 3           | -1         | :gift
  swigs             | -1          | -3         | none
  toasts            | 1           | -3         | none
  saves_drink       | 1           | 0          | none
  shudders          | -3          | -1         | none
  agrees            | 0           | 0          | none
  repays            | 0           | 0          | none
  obeys             | 0           | 0          | none
  refuses_for_mood  | 0           | 0          | none
  refuses_for_water | 0           | 0          | none
}

pub fn Reply.is_help(self) -> Bool { self is :agrees | :repays | :obeys }

table choose(offer: Offer, mood: Mood, dish: Dish) -> Reply {
  :bow              | :warm or :grateful | :full        => :bows_deeply
  :bow              | :warm or :grateful | :half        => :bows_and_wonders
  :bow              | :warm or :grateful | _            => :spills
  :bow              | _                  | :low or :dry => :guards_dish
  :bow              | :wary              | _            => :bows
  :bow              | _                  | _            => :nods
  :request(_)       | :bitter            | _            => :obeys
  :request(_)       | :grateful          | _            => :repays
  :request(trouble) | _                  | _            => consider(trouble, mood, dish)
  _                 | :bitter            | _            => :stays_cold
  :compliment       | :cross             | _            => :scoffs
  :compliment       | _                  | :full        => :demurs
  :compliment       | _                  | :half        => :blushes
  :compliment       | _                  | _            => :swoons
  :question         | :cross             | _            => :snaps
  :question         | _                  | :full        => :chats
  :question         | _                  | _            => :stalls
  :apology          | :cross             | _            => :forgives
  :apology          | _                  | _            => :protests
  :gift(:cucumber)  | :cross             | _            => :eats_crossly
  :gift(:cucumber)  | _                  | _            => :feasts
  :gift(:sake)      | _                  | :low or :dry => :saves_drink
  :gift(:sake)      | :cross             | _            => :swigs
  :gift(:sake)      | _                  | _            => :toasts
  :gift(:gourd)     | _                  | _            => :shudders
}

fn consider(trouble: Trouble, mood: Mood, dish: Dish) -> Reply {
  if mood != trouble.mood { return :refuses_for_mood }
  if trouble.dish is some(needed) and dish != needed { return :refuses_for_water }
  :agrees
}

pub fn reply_to(offer: Offer, temper: Temper) -> Reply {
  // It helps just when it's asked, and is either beholden to you or in the state for that trouble.
  claim result.is_help()
    == (offer is :request(trouble)
      and (temper.mood() is :bitter | :grateful
        or (temper.mood() == trouble.mood and trouble.dish == temper.dish())))

  // It can't resist a bow, whatever it thinks of you.
  claim (offer == :bow)
    == (result is :nods | :bows | :bows_deeply | :bows_and_wonders | :guards_dish | :spills)

  choose(offer, temper.mood(), temper.dish())
}

// The kappa's temper once it has replied to `offer`.
pub fn after_reply(offer: Offer, temper: Temper) -> Temper {
  require temper.water > 0  // A dry kappa is too weak to reply.

  // The dish is emptied only by a bow, from a kappa that's low on water and too fond to be careful.
  claim (result.water == 0) == (offer == :bow and temper.liking >= 7 and temper.water <= 3)

  match reply_to(offer, temper) {
    :spills => Temper { ..temper, water: 0 }
    :repays => Temper { ..temper, liking: 9 }
    reply => Temper {
      ..temper.pleased(reply.liking),
      water: (temper.water + reply.water).clamp(1, full_dish),
    }
  }
}
