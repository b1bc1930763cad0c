// The story of each of the village's troubles.
import ../rules/courtesy { Trouble }

pub data Tale {
  title: Text,
  news: Text,
  request: Text,
  wrong_mood: Text,
  wrong_water: Text,
  agreement: Text,
  outcome: Text,
}

pub fn tale(trouble: Trouble) -> Tale {
  match trouble {
    :sluice => Tale {
      title: "The blocked sluice",
      news: "A boulder has rolled into the sluice, and the rice is dying. The village sends its politest person to ask the kappa for help. That is you.",
      request: "Might you lift the boulder out of our sluice?",
      wrong_mood: "I regret that I lift boulders only for people I have warmed to.",
      wrong_water: "Gladly, but my strength is in my dish, and for a boulder it must be full.",
      agreement: "That pebble? For you, with one hand.",
      outcome: "The boulder sails over the hill, and water runs into the paddies.",
    }
    :arm => Tale {
      title: "The miller’s arm",
      news: "The miller has broken her arm, and the wheel stands still. Kappa know how to set bones, but tell only a friend, and only when light-headed.",
      request: "Would you teach me to set the miller’s arm?",
      wrong_mood: "A family secret, alas. I could tell it only to someone I had warmed to.",
      wrong_water: "I would love to! But with this much water on my head, I am far too sensible.",
      agreement: "Hee! I mustn’t. Willow bark, eel skin, and pull when she sneezes. Oops.",
      outcome: "Word is run up to the mill. There is a sneeze, and the wheel begins to turn.",
    }
    :catfish => Tale {
      title: "The great catfish",
      news: "The great catfish is thrashing under the village, and shaking the houses crooked. The kappa could throw it, but a contented kappa never picks a fight.",
      request: "Could you do something about the great catfish?",
      wrong_mood: "Fight a neighbor? I should have to be thoroughly cross first.",
      wrong_water: "With a full dish I am too wise to brawl, and with a low one too weak. Try half.",
      agreement: "Yes. I have been wanting to throw somebody, and it cannot be a guest.",
      outcome: "There is a tremendous splash, and every house stands up straight.",
    }
    :ford => Tale {
      title: "Horses at the ford",
      news: "Something green keeps pulling horses into the ford. It will never own up until it is at your mercy. Tomorrow the kappa leaves to winter in the hills.",
      request: "Would whoever is ducking our horses kindly stop?",
      wrong_mood: "Horses? What are horses? While there is a drop in my dish, I know nothing.",
      wrong_water: "I know nothing about any horses.",
      agreement: "It was me. They have such tempting legs. Never again.",
      outcome: "Downstream, a horse crosses the ford and is surprised to arrive.",
    }
  }
}
