import ./temper { Liking, Water }

fn at(liking: Liking, water: Water) -> Temper { Temper { liking, water } }

test "the fonder the kappa is, the more a bow costs it" {
  expect after_reply(:bow, at(3, 9)) == at(3, 8)
  expect after_reply(:bow, at(4, 9)) == at(4, 7)
  expect after_reply(:bow, at(7, 7)) == at(7, 4)
  expect after_reply(:bow, at(7, 6)) == at(6, 3)
}

test "a wary kappa guards its last drops, and a warm one forgets to" {
  expect after_reply(:bow, at(6, 3)) == at(5, 3)
  expect after_reply(:bow, at(7, 3)) == at(7, 0)
}

test "flattery goes further as the dish gets lighter, unless the kappa is cross" {
  expect after_reply(:compliment, at(4, 7)) == at(5, 7)
  expect after_reply(:compliment, at(4, 4)) == at(6, 4)
  expect after_reply(:compliment, at(4, 3)) == at(7, 3)
  expect after_reply(:compliment, at(3, 3)) == at(2, 3)
}

test "a question pleases a full kappa, and gives any other time to scoop up water" {
  expect after_reply(:question, at(5, 7)) == at(7, 7)
  expect after_reply(:question, at(5, 6)) == at(5, 8)
  expect after_reply(:question, at(2, 6)) == at(2, 6)
}

test "an apology does most when there's something to forgive" {
  expect after_reply(:apology, at(2, 5)) == at(5, 5)
  expect after_reply(:apology, at(5, 5)) == at(6, 4)
  expect after_reply(:apology, at(0, 5)) == at(0, 5)
}

test "each gift has its own effect" {
  expect after_reply(:gift(:cucumber), at(4, 9)) == at(7, 8)
  expect after_reply(:gift(:cucumber), at(4, 1)) == at(7, 1)
  expect after_reply(:gift(:cucumber), at(1, 9)) == at(3, 9)
  expect after_reply(:gift(:sake), at(5, 9)) == at(6, 6)
  expect after_reply(:gift(:sake), at(3, 9)) == at(2, 6)
  expect after_reply(:gift(:sake), at(5, 3)) == at(6, 3)
  expect after_reply(:gift(:gourd), at(6, 7)) == at(3, 6)
}

test "a refusal says whether the mood or the water was wrong" {
  expect reply_to(:request(:sluice), at(6, 9)) == :refuses_for_mood
  expect reply_to(:request(:sluice), at(7, 6)) == :refuses_for_water
  expect reply_to(:request(:sluice), at(7, 7)) == :agrees
  expect reply_to(:request(:arm), at(9, 3)) == :agrees
  expect reply_to(:request(:catfish), at(3, 4)) == :agrees
  expect reply_to(:request(:ford), at(9, 9)) == :refuses_for_mood
}

test "gratitude is spent on one favor, but an oath goes on binding" {
  expect after_reply(:request(:ford), at(10, 9)).mood() == :warm
  expect after_reply(:request(:ford), at(0, 9)).mood() == :bitter
}
