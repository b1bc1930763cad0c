// What's told of each ending.
import ../rules/ending { Ending, endless_pile }

// `picture` describes the drawing, and `clue` says how to earn it.
pub data Epilogue { title: Text, story: Text, picture: Text, clue: Text }

pub fn epilogue(ending: Ending) -> Epilogue {
  match ending {
    :festival => Epilogue {
      title: "The Cucumber Festival",
      story: "The village is whole, and nobody owes anybody a thing. The kappa has never been in this position, and has no reason at all to come back. It comes back anyway, every summer, and the village lights the lanterns.",
      picture: "The village cheers a beaming kappa, under lanterns and fireworks",
      clue: "Mend all four troubles without a bargain, and part friends with both piles empty.",
    }
    :fish_at_the_door => Epilogue {
      title: "Fish at the Door",
      story: "Not everything was settled, but between friends it seldom is. All winter you wake to wet footprints, and two fish on the hook by your door. They are hardly bitten.",
      picture: "Two fish hang by your door at dawn, while the kappa peeps from the river",
      clue: "Part friends, with something left undone.",
    }
    :endless_bow => Epilogue {
      title: "The Endless Bow",
      story: "It cannot possibly leave while it owes you so much. It puts off the hills, and bows to excuse the delay. You bow to say that it is no trouble. Travelers now come some distance to see the two of you.",
      picture: "You and the kappa bow in turn as the leaves fall, beside a pile that reaches the sky",
      clue: "Part friends, while it still owes you {endless_pile} replies or more.",
    }
    :oath => Epilogue {
      title: "The Handprint Oath",
      story: "The oath hangs in the temple, and has never quite dried. The kappa keeps every word of it, and not one word more. When you pass the river, it is always just turning to look at something else.",
      picture: "A scroll sealed with a webbed handprint, and the kappa turned away in the rain",
      clue: "Drive a bargain over a dry dish.",
    }
    :empty_river => Epilogue {
      title: "The Empty Rock",
      story: "It goes without a ripple. You bring a cucumber to the rock, and bow, and nothing bows back. From then on, whenever you cross the river, you lose exactly one sandal.",
      picture: "You bow to an empty rock in the snow, watched by two eyes under the water",
      clue: "Leave it cross, or leave too much unanswered.",
    }
  }
}

pub fn bond(ending: Ending) -> Str {
  if ending.is_friendship { "A friendship" } else { "A grudge" }
}
