// What's told of each spring night.
import ../rules/nights { Night }

// `news` opens the night, and hints at its trick.
pub data Prologue { title: Text, news: Text }

pub fn prologue(night: Night) -> Prologue {
  match night {
    :warm_word => Prologue {
      title: "The Thaw",
      news: "The snow has melted, and the kappa is down from the hills. So is another boulder, straight into the sluice. A kind word may be all that it takes.",
    }
    :passing_bow => Prologue {
      title: "The First Ferry",
      news: "The great catfish has woken with the frogs, and is stretching under the village. The ferry is running again, and the ferryman bows to everyone.",
    }
    :spill => Prologue {
      title: "The New Foals",
      news: "This spring’s foals keep coming out of the ford wetter than they went in. You have raised the matter, and then lost your nerve and changed the subject.",
    }
    :refusal => Prologue {
      title: "No for an Answer",
      news: "The seedbeds need water, and meltwater has rolled a boulder into the sluice. You blurt out your request to a kappa that has dozed all day in the spring sun.",
    }
    :late_answer => Prologue {
      title: "A Word in Season",
      news: "The miller reached too far for a spray of plum blossom, and has broken her arm. The kappa is already a little light in the head, and loves an answer that comes just in time.",
    }
    :late_apology => Prologue {
      title: "Ten Thousand Frogs",
      news: "The frogs have sung for three nights, and the kappa hasn’t slept. It threw a boulder at them, and hit the sluice. It is almost too cross to be worth apologizing to.",
    }
    :riddle => Prologue {
      title: "The Pilgrim’s Riddle",
      news: "The miller has tripped on a bamboo shoot that wasn’t there yesterday, and broken her arm. A monk is setting out on his spring pilgrimage, with a riddle best heard on a full dish.",
    }
    :cutting_in => Prologue {
      title: "Under the Cherry Tree",
      news: "The catfish is shaking the blossom off the trees, and the kappa has never been in a better mood. You have even brought it sake. Someone will have to stop letting it finish.",
    }
    :dive_between => Prologue {
      title: "Low Water, High Water",
      news: "The miller tried to shift a boulder from the sluice before the planting, and now there are two troubles. One needs a light head and the other a full one, so mind which comes first.",
    }
    :afterglow => Prologue {
      title: "The Hazy Moon",
      news: "The plow horses won’t cross the ford, and the sluice is blocked again. A kindness buys only one favor, but on a soft spring night the warmth of it lingers.",
    }
    :spare_favor => Prologue {
      title: "The Swallows Return",
      news: "The catfish shook the miller off her ladder as she was admiring the swallows’ new nest. Must a kappa really be cross to throw a fish, if it is grateful enough?",
    }
    :two_spills => Prologue {
      title: "The Last Petals",
      news: "The rice is to be planted tomorrow, and the sluice, the catfish and the ford have all gone wrong at once. There isn’t a mark to spare. It is a good thing that your hat holds water.",
    }
  }
}
