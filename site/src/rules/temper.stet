// The two things that decide the kappa's replies: its mood, and the water in its dish.

pub const full_dish = 9

// Talk moves its liking between 1 and 9. Only a bargain takes it to 0, and only a refill to 10.
pub type Liking = Int where 0 <= it <= 10
pub type Water = Int where 0 <= it <= full_dish

pub type Mood = bitter | cross | wary | warm | grateful
pub type Dish = dry | low | half | full

pub data Temper { liking: Liking, water: Water }

pub const bitter = Temper { liking: 0, water: full_dish }
pub const grateful = Temper { liking: 10, water: full_dish }

pub table mood_at(liking: Liking) -> Mood {
  0     => :bitter
  1..=3 => :cross
  4..=6 => :wary
  7..=9 => :warm
  else  => :grateful
}

pub table dish_at(water: Water) -> Dish {
  0     => :dry
  1..=3 => :low
  4..=6 => :half
  else  => :full
}

pub fn Temper.mood(self) -> Mood {
  claim Int(result) == @liking.ceil_div(3)  // Between the extremes, each mood spans three steps.

  mood_at(@liking)
}

pub fn Temper.dish(self) -> Dish {
  claim Int(result) == @water.ceil_div(3)

  dish_at(@water)
}

// Pleases the kappa, or annoys it if `steps` is negative.
pub fn Temper.pleased(self, steps: Int) -> Temper {
  claim result.water == @water
  claim if 1 <= @liking <= 9 { result.liking == min(9, max(1, @liking + steps)) }

  // Small talk neither starts nor ends a deep feeling.
  claim (result.mood() == :bitter) == (@mood() == :bitter)
  claim (result.mood() == :grateful) == (@mood() == :grateful)

  if @mood() is :bitter | :grateful { return self }
  Temper { ..self, liking: (@liking + steps).clamp(1, 9) }
}

// Warmth cools overnight but crossness keeps, and each courtesy that you didn't answer rankles.
pub fn Temper.next_evening(self, unanswered: Size) -> Temper {
  claim result.water == full_dish
  claim result.mood() is :cross | :wary
  claim result.liking == max(1, (if @liking > 5 { 5 } else { @liking }) - unanswered)

  Temper { liking: max(1, min(@liking, 5) - unanswered), water: full_dish }
}
