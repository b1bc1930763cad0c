import ./temper { Liking, Water }

fn at(liking: Liking, water: Water) -> Temper { Temper { liking, water } }

test "the fonder the kappa is, the more a bow costs it" {
  expect after_reply(:bow, at(3, 9)) == at(3, 8)
  expect after_reply(:bow, at(4, 9)) == at(4, 7)
  expect after_reply(:bow, at(7, 7)) == at(7, 4)
  expect after_reply(:bow, at(7, 6)) == at(6, 3)
}

test "a wary kappa guards its last drops, and a warm one forgets to" {
  expect after_reply(:bow, at(6, 3)) == at(5, 3)
  expect after_reply(:bow, at(7, 3)) == at(7, 0)
}

test "flattery goes further as the dish gets lighter, unless the kappa is cross" {
  expect after_reply(:compliment, at(4, 7)) == at(5, 7)
  expect after_reply(:compliment, at(4, 4)) == at(6, 4)
  expect after_reply(:compliment, at(4, 3)) == at(7, 3)
  expect after_reply(:compliment, at(3, 3)) == at(2, 3)
}

test "a question pleases a full kappa, and gives any other time to scoop up water" {
  expect after_reply(:question, at(5, 7)) == at(7, 7)
  expect after_reply(:question, at(5, 6)) == at(5, 8)
  expect after_reply(:question, at(2, 6)) == at(2, 6)
}

test "an apology does most when there's something to forgive" {
  expect after_reply(:apology, at(2, 5)) == at(5, 5)
  expect after_reply(:apology, at(5, 5)) == at(6, 4)
  expect after_reply(:apology, at(0, 5)) == at(0, 5)
}

test "each gift has its own effect" {
  expect after_reply(:gift(:cucumber), at(4, 9)) == at(7, 8)
  expect after_reply(:gift(:cucumber), at(4, 1)) == at(7, 1)
  expect after_reply(:gift(:cucumber), at(1, 9)) == at(3, 9)
  expect after_reply(:gift(:sake), at(5, 9)) == at(6, 6)
  expect after_reply(:gift(:sake), at(3, 9)) == at(2, 6)
  expect after_reply(:gift(:sake), at(5, 3)) == at(6, 3)
  expect after_reply(:gift(:gourd), at(6, 7)) == at(3, 6)
}

test "a refusal says whether the mood or the water was wrong" {
  expect reply_to(:request(:sluice), at(6, 9)) == :refuses_for_mood
  expect reply_to(:request(:sluice), at(7, 6)) == :refuses_for_water
  expect reply_to(:request(:sluice), at(7, 7)) == :agrees
  expect reply_to(:request(:arm), at(9, 3)) == :agrees
  expect reply_to(:request(:catfish), at(3, 4)) == :agrees
  expect reply_to(:request(:ford), at(9, 9)) == :refuses_for_mood
}

test "gratitude is spent on one favor, but an oath goes on binding" {
  expect after_reply(:request(:ford), at(10, 9)).mood() == :warm
  expect after_reply(:request(:ford), at(0, 9)).mood() == :bitter
}

// What each reply does to the kappa's liking and water, and the courtesy that it adds.
table effect(reply: Reply) -> (Int, Int, Kind?) {
  :nods                       => (0, -1, none)
  :bows                       => (0, -2, none)
  :bows_deeply or :spills     => (0, -3, none)
  :bows_and_wonders or :swigs => (-1, -3, none)
  :guards_dish or :scoffs     => (-1, 0, none)
  :demurs or :saves_drink     => (1, 0, none)
  :blushes                    => (2, 0, :compliment)
  :swoons                     => (3, 0, :compliment)
  :chats                      => (2, 0, :question)
  :stalls                     => (0, 2, none)
  :forgives                   => (3, 0, none)
  :protests                   => (1, -1, :apology)
  :eats_crossly               => (2, 0, none)
  :feasts                     => (3, -1, :gift)
  :toasts                     => (1, -3, none)
  :shudders                   => (-3, -1, none)
  else                        => (0, 0, none)
}

// The replies to anything but a request, with a low, a half and a full dish.
fn replies_by_dish(offer: Offer, mood: Mood) -> List<Reply> {
  match (mood, offer) {
    (:bitter | :cross, :bow) => [:guards_dish, :nods, :nods]
    (:bitter, _) => [:stays_cold, :stays_cold, :stays_cold]
    (:cross, :compliment) => [:scoffs, :scoffs, :scoffs]
    (:cross, :question) => [:snaps, :snaps, :snaps]
    (:cross, :apology) => [:forgives, :forgives, :forgives]
    (:cross, :gift(:cucumber)) => [:eats_crossly, :eats_crossly, :eats_crossly]
    (:cross, :gift(:sake)) => [:saves_drink, :swigs, :swigs]
    (:wary, :bow) => [:guards_dish, :bows, :bows]
    (_, :bow) => [:spills, :bows_and_wonders, :bows_deeply]
    (_, :compliment) => [:swoons, :blushes, :demurs]
    (_, :question) => [:stalls, :stalls, :chats]
    (_, :apology) => [:protests, :protests, :protests]
    (_, :gift(:cucumber)) => [:feasts, :feasts, :feasts]
    (_, :gift(:sake)) => [:saves_drink, :toasts, :toasts]
    else => [:shudders, :shudders, :shudders]
  }
}

test "every courtesy gets its reply, with its effect, in every mood and dish" {
  offer =
    each(Offer.bow, :compliment, :question, :apology, :gift(:cucumber), :gift(:sake), :gift(:gourd))
  for liking in 0..=10 {
    for water in 1..=9 {
      reply = replies_by_dish(offer, Mood.all[(liking + 2) / 3])[(water - 1) / 3]
      (pleasure, splash, adds) = effect(reply)
      expect reply_to(offer, at(liking, water)) == reply and reply.adds == adds
      expect after_reply(offer, at(liking, water)) == at(
        if liking is 0 | 10 { liking } else { (liking + pleasure).clamp(1, 9) },
        if reply == :spills { 0 } else { (water + splash).clamp(1, 9) },
      )
    }
  }
}

test "a request changes neither mood nor water, unless it spends a favor" {
  temper = at(each(0..=9), each(1..=9))
  for trouble in Trouble.all {
    expect after_reply(:request(trouble), temper) == temper
    expect after_reply(:request(trouble), at(10, temper.water)) == at(9, temper.water)
  }
}
