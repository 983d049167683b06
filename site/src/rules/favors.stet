// Each morning one neighbor also writes to you in private. What you answer can travel.
import ./meaning { Day, Meaning }
import ./people { Neighbor }

pub data Line { text: Text, meaning: Meaning }
pub data Favor { asker: Neighbor, opening: Line, question: Text, answers: List<Line> }

pub fn favor_of(day: Day) -> Favor { favors[day - 1] }

fn line(text: Str, meaning: Meaning = :chatter) -> Line { Line { text, meaning } }

const favors: List<Favor> = [
  Favor {
    asker: :lupe,
    opening: line(
      "Congratulations, boss! Mei thought the speaker would go to HER, the old peacock 🦚",
      :jab(:mei),
    ),
    question: "Just between us, what do you make of her?",
    answers: [
      line("Honestly? Mei dances like she's directing traffic.", :jab(:mei)),
      line("I learned every step I know by watching Mei.", :praise(:mei)),
      line("Nice try, Lupe.", :rebuff),
    ],
  },
  Favor {
    asker: :walter,
    opening: line("Hello. This is Walter. From the back. With the bag."),
    question: "I have drawn all of the routines on graph paper. Is that any use? Regards, Walter",
    answers: [
      line("Walter, that's wonderful. Thank you.", :kindness),
      line("Any use? Walter, you're leading tonight.", :handover(:walter)),
      line("We mostly just wing it, thanks.", :rebuff),
    ],
  },
  Favor {
    asker: :rico,
    opening: line(
      "The Front Row could do their whole routine in a phone booth. Asleep.",
      :jab(:pearl),
    ),
    question: "The cones come tomorrow. Promise me we get the smooth patch?",
    answers: [
      line("The smooth patch is yours, Rico. I promise.", :promise(4, 0)),
      line("I can't promise that.", :rebuff),
      line("Ha! Pearl hasn't moved her feet since 2019.", :jab(:pearl)),
    ],
  },
  Favor {
    asker: :kat,
    opening: line(
      "Priya just sent me a calendar invite to discuss my ARMS. She's unbearable",
      :jab(:priya),
    ),
    question: "Tell me it's not just me 😩",
    answers: [
      line("Priya would put a sunset in a spreadsheet.", :jab(:priya)),
      line("Half this club only works because of Priya.", :praise(:priya)),
      line("I'm staying out of this one.", :rebuff),
    ],
  },
  Favor {
    asker: :inez,
    opening: line("sorry to bother you. i made up a routine. it's probably bad"),
    question: "would you maybe look at it sometime? it's ok if not",
    answers: [
      line("I'd love to. Show me before we start.", :kindness),
      line("Show everybody, Inez. You lead tonight.", :handover(:inez)),
      line("It's a bit late in the season, sorry.", :rebuff),
    ],
  },
  Favor {
    asker: :stan,
    opening: line("Mei would hold the door open for the bulldozers.", :jab(:mei)),
    question: "I'm planning direct action tomorrow. Do I have your word that you'll back me?",
    answers: [
      line("You have my word, Stan. I'll back you.", :promise(7, 0)),
      line("Not until I know what it is.", :rebuff),
      line("Mei would bring the bulldozers tea.", :jab(:mei)),
    ],
  },
  Favor {
    asker: :mei,
    opening: line(
      "I don't say this in the big chat, but my hip is bad. This may be my last season."
    ),
    question: "I would like the solo in the finale. May I count on it?",
    answers: [
      line("The solo is yours, Mei. I promise.", :promise(8, 0)),
      line("Why wait? Lead us tonight, Mei.", :handover(:mei)),
      line("I have to hear everyone out first.", :rebuff),
    ],
  },
  Favor {
    asker: :femi,
    opening: line("I looked up Cali 1994. Rico came third out of THREE 💀", :jab(:rico)),
    question: "Any comment from the management? Off the record, obviously",
    answers: [
      line("And I bet Rico was lucky to get third.", :jab(:rico)),
      line("Rico is the best dancer I've ever stood near.", :praise(:rico)),
      line("No comment, Femi.", :rebuff),
    ],
  },
  Favor {
    asker: :neil,
    opening: line("Quick one, no worries if not, totally fine either way."),
    question: "Would anybody actually notice if I stopped coming?",
    answers: [
      line("I would. I look for you every night.", :kindness),
      line("They will tonight, Neil. You're leading.", :handover(:neil)),
      line("Neil, I've got a lot on today.", :rebuff),
    ],
  },
  Favor {
    asker: :edna,
    opening: line("Mrs. Lan used to cry in her car before the last night. She'd never tell you."),
    question: "How are you holding up, dear?",
    answers: [
      line("Better for being asked. Save me a dance.", :kindness),
      line("I'm worn out. Would you lead, Edna?", :handover(:edna)),
      line("I'd be fine if Stan ever stopped talking.", :jab(:stan)),
    ],
  },
]
