import ./game { Game, replay }
import ./ledger { Event }
import ./temper { Temper }

test "the first three nights open as their owner set them" {
  games = Night.all[..3].map(night => Game.in_spring(night))
  greeting = Event.gestured(:good_evening)
  expect games.map(game => game.troubles()) == [[:sluice], [:catfish], [:ford]]
  expect games.map(game => (game.temper.liking, game.temper.water)) == [(5, 9), (6, 9), (6, 5)]
  expect games.map(game => game.incense_left()) == [4, 5, 6]
  expect games.map(game => game.basket) == [[], [:gourd], [:sake]]
  expect games[..2].all(game => game.ledger.events == [greeting])
  expect games[2].ledger.events
    == [:offered(:request(:ford), none), :offered(:question, none), greeting]
}

test "the twelve are short and varied, and their pars never fall" {
  pars = Night.all.map(night => night.par)
  expect pars.size == 12 and pars == pars.sorted() and pars[..3] == [3, 3, 5] and pars[11] >= 6
  expect Night.all.all(night => night.incense <= 7)
  expect Night.all.count(night => night_troubles(night).size == 2) >= 3
  expect Night.all.count(night => Game.in_spring(night).temper.mood() == :cross) == 1
}

test "adding to a night's opening pile isn't cutting in" {
  expect replay([:offer(:bow)], night: :spill).temper == Temper { liking: 6, water: 5 }
}

test "you can ask only about the night's troubles, and not about one that it opens with" {
  (night, asked) = each((Night.passing_bow, Trouble.catfish), (Night.spare_favor, Trouble.arm))
  game = Game.in_spring(night)
  expect Trouble.all.filter(trouble => game.allows(:offer(:request(trouble)))) == [asked]
}

test "going home ends a night, without any of the story's endings" {
  for night in Night.all {
    game = replay([:go_home], night: night)
    expect game.is_over and game.ending() is none
  }
}
