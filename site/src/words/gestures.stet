// What the kappa says in paying you a courtesy, and the two ways in which you can answer.
import ../rules/courtesy { Gesture }
import ../rules/ledger { Manner }

pub data Exchange { you: Text, kappa: Text }

// `memory` finishes the sentence "On the first evening, I …".
pub data Script { label: Text, speech: Text, memory: Text, gracious: Exchange, blunt: Exchange }

pub fn Script.answer(self, manner: Manner) -> Exchange {
  if manner == :gracious { @gracious } else { @blunt }
}

pub fn script(gesture: Gesture) -> Script {
  match gesture {
    :good_evening => Script {
      label: "Its good evening",
      speech: "Good evening, dry person.",
      memory: "wished you good evening",
      gracious: Exchange {
        you: "Good evening to you.",
        kappa: "Oh! One that was properly brought up.",
      },
      blunt: Exchange { you: "Yes, yes.", kappa: "Two yeses, and not one evening." },
    }
    :wave => Script {
      label: "Its wave",
      speech: "Welcome back. Observe: I am waving.",
      memory: "waved to you",
      gracious: Exchange {
        you: "Observe: so am I.",
        kappa: "And with so little webbing. Well done.",
      },
      blunt: Exchange { you: "I can see that.", kappa: "Then I shall put my arm down." },
    }
    :handshake => Script {
      label: "Its handshake",
      speech: "Good evening. Do take my hand. It is meant to be that cold.",
      memory: "offered you my hand",
      gracious: Exchange {
        you: "How refreshing.",
        kappa: "Careful. If you pull it, the other arm gets shorter.",
      },
      blunt: Exchange { you: "I would rather not.", kappa: "I had it washed specially." },
    }
    :moon_greeting => Script {
      label: "Its moon greeting",
      speech: "A fine full moon to you, on my last night.",
      memory: "wished you a fine moon",
      gracious: Exchange {
        you: "And a finer one to you.",
        kappa: "I have two, you know. One is in the river.",
      },
      blunt: Exchange { you: "It is only the moon.", kappa: "I shall tell it that you said so." },
    }
    :your_family => Script {
      label: "Asking of your family",
      speech: "Forgive me for breaking in, but how is your honored mother?",
      memory: "asked after your mother",
      gracious: Exchange {
        you: "Well, thank you. And yours?",
        kappa: "Upstream, and full of opinions.",
      },
      blunt: Exchange { you: "That is not why I came.", kappa: "No. It never is." },
    }
    :wrestling => Script {
      label: "Asking you to wrestle",
      speech: "Pardon me, it has just come over me. Would you care to wrestle?",
      memory: "asked you to wrestle",
      gracious: Exchange {
        you: "I concede to a champion.",
        kappa: "Undefeated! Eleven hundred bouts.",
      },
      blunt: Exchange { you: "Don’t be childish.", kappa: "I am three hundred years old." },
    }
    :coming_back => Script {
      label: "Asking about spring",
      speech: "Excuse me. In spring, when you need nothing, will you still come?",
      memory: "asked if you would come in spring",
      gracious: Exchange {
        you: "With the first cucumber.",
        kappa: "There is something in my eye. It is the river.",
      },
      blunt: Exchange { you: "I am busy in spring.", kappa: "Of course. Everyone is." },
    }
    :being_dry => Script {
      label: "Asking about dryness",
      speech: "And may I ask, does it hurt, being dry?",
      memory: "asked if it hurts to be dry",
      gracious: Exchange { you: "Only a little, thank you.", kappa: "So brave." },
      blunt: Exchange { you: "What a silly question.", kappa: "I had been saving it for years." },
    }
    :roofs => Script {
      label: "Asking about roofs",
      speech: "And may I ask, what have you all got against rain?",
      memory: "asked why you hide from rain",
      gracious: Exchange {
        you: "We feel unworthy of it.",
        kappa: "I had wondered if it was that.",
      },
      blunt: Exchange { you: "It is wet.", kappa: "So am I." },
    }
    :pickles => Script {
      label: "Asking about pickles",
      speech: "And is it true, what you people do to cucumbers in jars?",
      memory: "asked you about pickles",
      gracious: Exchange {
        you: "It is, and I am ashamed.",
        kappa: "Bring me one, so that I may disapprove.",
      },
      blunt: Exchange { you: "They had it coming.", kappa: "Monstrous." },
    }
    :your_hat => Script {
      label: "Praise for your hat",
      speech: "But your hat! A dish worn upside down. So daring.",
      memory: "praised your hat",
      gracious: Exchange { you: "It is nothing beside yours.", kappa: "Modest, too." },
      blunt: Exchange { you: "Yes, it is a good hat.", kappa: "One is supposed to deny it." },
    }
    :your_ankles => Script {
      label: "Praise for your ankles",
      speech: "But you have the most grabbable ankles in the province.",
      memory: "praised your ankles",
      gracious: Exchange { you: "These old things?", kappa: "I speak as a professional." },
      blunt: Exchange { you: "Stay away from them.", kappa: "It was purely admiration." },
    }
    :your_voice => Script {
      label: "Praise for your voice",
      speech: "But your voice! Like a frog of good family.",
      memory: "praised your voice",
      gracious: Exchange { you: "You flatter me.", kappa: "Only slightly." },
      blunt: Exchange { you: "Like a what?", kappa: "The frog would have been pleased." },
    }
    :sandal => Script {
      label: "Sorry for the sandal",
      speech: "I must interrupt. Your sandal, nine summers ago. That was me. I am sorry.",
      memory: "apologized for your sandal",
      gracious: Exchange {
        you: "It never fit me anyway.",
        kappa: "It has made a lovely home for a crab.",
      },
      blunt: Exchange { you: "I hopped all the way home.", kappa: "I know. I watched." },
    }
    :dripping => Script {
      label: "Sorry for dripping",
      speech: "I apologize for dripping on your riverbank.",
      memory: "apologized for dripping",
      gracious: Exchange { you: "It needed watering.", kappa: "You are good to say so." },
      blunt: Exchange { you: "You should be sorry.", kappa: "One is not supposed to agree." },
    }
    :its_tone => Script {
      label: "Sorry for its tone",
      speech: "I apologize for my tone. It has been damp.",
      memory: "apologized for my tone",
      gracious: Exchange { you: "I found it soothing.", kappa: "Then I shall keep it." },
      blunt: Exchange { you: "It has, rather.", kappa: "I see." },
    }
    :apologizing => Script {
      label: "Sorry for being sorry",
      speech: "I am sorry to keep on apologizing.",
      memory: "apologized for apologizing",
      gracious: Exchange {
        you: "I am sorry that you’re sorry.",
        kappa: "Oh, very good. Let us call that a draw.",
      },
      blunt: Exchange { you: "Then stop.", kappa: "I beg your… hm." },
    }
    :sweetfish => Script {
      label: "Its gift of a fish",
      speech: "You must take this sweetfish. It is hardly bitten.",
      memory: "offered you a sweetfish",
      gracious: Exchange {
        you: "I couldn’t. Well, thank you.",
        kappa: "Refused once, then taken. Perfect.",
      },
      blunt: Exchange { you: "It has a bite out of it.", kappa: "That is how I know it is good." },
    }
    :pebble => Script {
      label: "Its gift of a pebble",
      speech: "You must take this pebble. It is my second best.",
      memory: "offered you my second-best pebble",
      gracious: Exchange { you: "I shall treasure it.", kappa: "Keep it wet. It sulks." },
      blunt: Exchange { you: "Why not the best one?", kappa: "Because of remarks like that." },
    }
    :snail => Script {
      label: "Its gift of a snail",
      speech: "You must take this snail. He knows the way home.",
      memory: "offered you a snail",
      gracious: Exchange { you: "We shall walk together.", kappa: "Allow a month." },
      blunt: Exchange { you: "I have snails already.", kappa: "He can hear you." },
    }
    :pearl => Script {
      label: "Its gift of a pearl",
      speech: "Please, take this pearl. Most of what I own is still alive.",
      memory: "offered you a pearl",
      gracious: Exchange { you: "It was only water.", kappa: "It is never only water." },
      blunt: Exchange {
        you: "It is rather small.",
        kappa: "So was the mussel. I forgive you anything.",
      },
    }
  }
}
