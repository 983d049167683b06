// Each morning the club argues about something, and every way to settle it upsets one house.
import ./meaning { Day }
import ./people { Circle, Neighbor }

pub data Ruling { text: Text, pleases: List<Circle>, upsets: Circle }

pub data Issue {
  title: Text,
  subject: Text,  // This fits a sentence such as "I'm sorry about …".
  remarks: List<(Neighbor, Text)>,
  asker: Neighbor,
  question: Text,
  rulings: List<Ruling>,
}

pub fn issue_of(day: Day) -> Issue { issues[day - 1] }

fn ruling(text: Str, pleases: List<Circle>, upsets: Circle) -> Ruling {
  Ruling { text, pleases, upsets }
}

const issues: List<Issue> = [
  Issue {
    title: "The notice",
    subject: "the opening song",
    remarks: [
      (:vera, "There's a notice on the lamppost. They're REPAVING. We have ten nights 😱"),
      (
        :hana,
        "And Mrs. Lan has moved to her daughter's. She left you the speaker, dear, so you're in charge.",
      ),
      (:rico, "Ten nights! Then for once in my life can we open with salsa 🔥"),
    ],
    asker: :mei,
    question: "We have opened with Jasmine Flower for eleven years. I assume that isn't changing?",
    rulings: [
      ruling("Jasmine Flower first, same as ever.", [:front_row], :salseros),
      ruling("Let's shake it up. Salsa first!", [:salseros], :front_row),
      ruling("I found a techno remix of both.", [:strollers], :back_bench),
    ],
  },
  Issue {
    title: "The surveyors",
    subject: "the start time",
    remarks: [
      (:lou, "Man in a vest just spray-painted an arrow on my spot. Do I follow it?"),
      (:priya, "Flagging that the last song runs straight into bath time 🛁"),
    ],
    asker: :grace,
    question: "My lot barely wake up in time as it is. Can we start half an hour later?",
    rulings: [
      ruling("Later it is. Sleep in, Night Shift.", [:night_shift], :strollers),
      ruling("Earlier, actually. Bath time wins.", [:strollers], :night_shift),
      ruling("Same time. We'll cut the salsa set.", [:strollers], :salseros),
    ],
  },
  Issue {
    title: "The complaint",
    subject: "the volume",
    remarks: [
      (:femi, "Someone has reported us for noise. I won't say who. (Third floor.)"),
      (:gus, "WHAT NOISE. I CAN HARDLY HEAR IT FROM THE BACK"),
    ],
    asker: :neil,
    question: "It does wake the baby. Are we turning it down or not?",
    rulings: [
      ruling("We'll turn it down a notch.", [:strollers], :back_bench),
      ruling("Eight nights left. Turn it UP.", [:back_bench, :salseros], :strollers),
      ruling("I'll aim it at the Night Shift's house.", [:strollers], :night_shift),
    ],
  },
  Issue {
    title: "The cones",
    subject: "who got the good spot",
    remarks: [
      (:tito, "Cones everywhere this morning. Only one smooth patch left 🚧"),
      (:pearl, "The Front Row is called the Front Row for a reason."),
    ],
    asker: :rico,
    question: "You cannot spin on gravel. Who gets the smooth patch?",
    rulings: [
      ruling("The Salseros. They need it to spin.", [:salseros], :front_row),
      ruling("The Front Row. They were here first.", [:front_row], :salseros),
      ruling("First come, first served.", [:back_bench], :night_shift),
    ],
  },
  Issue {
    title: "The jackets",
    subject: "the jackets",
    remarks: [
      (:carmen, "For the last night we need matching jackets. With sequins ✨"),
      (:stan, "Forty dollars each. Some of us are on pensions."),
    ],
    asker: :priya,
    question: "I have three quotes and a mood board. Do I place the order?",
    rulings: [
      ruling("Order them. We go out sparkling.", [:strollers, :salseros], :back_bench),
      ruling("No jackets. Come as you are.", [:back_bench], :strollers),
      ruling("Maybe the Front Row could sew some?", [:back_bench], :front_row),
    ],
  },
  Issue {
    title: "The video",
    subject: "the video",
    remarks: [
      (:kat, "Soooo I posted last night's dance and it has 80,000 views 🙈"),
      (:dot, "My cousin in Perth has seen it!!"),
    ],
    asker: :joy,
    question: "I told my ward I had the flu, and there I am doing the cha-cha. Can it come down?",
    rulings: [
      ruling("Kat, please take it down.", [:night_shift], :strollers),
      ruling("It stays. We're famous!", [:strollers, :front_row], :night_shift),
      ruling("Crop out that side, salsa solo and all.", [:night_shift], :salseros),
    ],
  },
  Issue {
    title: "The steamroller",
    subject: "the protest",
    remarks: [
      (:dev, "There is a steamroller in the lot. The twins have named it Gerald."),
      (:mei, "The market's manager has always been good to us. No scenes, please."),
    ],
    asker: :stan,
    question: "I have a chain, a padlock and a free afternoon. Is the club behind me?",
    rulings: [
      ruling("We're with you, Stan. Bring the chain.", [:back_bench], :front_row),
      ruling("Nobody is chaining anybody to Gerald.", [:front_row], :back_bench),
      ruling("A drum circle at noon, instead.", [:salseros], :night_shift),
    ],
  },
  Issue {
    title: "The solo",
    subject: "the solo",
    remarks: [
      (:lupe, "There are sixteen spare bars in the finale and EVERYONE has noticed."),
      (:grace, "We have stood at the edge all season without one complaint. Until this one."),
    ],
    asker: :carmen,
    question: "Just say it. Who gets the solo?",
    rulings: [
      ruling("Mei, with the big silk fans.", [:front_row], :salseros),
      ruling("Rico and Carmen, with the lift.", [:salseros], :night_shift),
      ruling("The Night Shift. It's their turn.", [:night_shift], :front_row),
    ],
  },
  Issue {
    title: "The next place",
    subject: "where we go next",
    remarks: [
      (:amara, "The school would lend us its gym. It's up three flights, though."),
      (
        :omar,
        "There's the roof of the hospital garage. Or the bandstand, until the park locks at dusk.",
      ),
    ],
    asker: :gus,
    question: "WELL? WHERE DO WE GO WHEN THIS PLACE IS TAR",
    rulings: [
      ruling("The school gym.", [:strollers], :back_bench),
      ruling("The hospital's garage roof.", [:night_shift], :strollers),
      ruling("The bandstand in the park.", [:back_bench, :front_row], :night_shift),
    ],
  },
  Issue {
    title: "The last dance",
    subject: "the last song",
    remarks: [
      (:bao, "Last night, everyone. I have sliced forty pears 🍐"),
      (:edna, "I have seen this lot paved three times. It's the people that crack."),
    ],
    asker: :pearl,
    question: "What do we dance to at the very end?",
    rulings: [
      ruling("Jasmine Flower, one more time.", [:front_row, :back_bench], :salseros),
      ruling("A conga, right around Gerald.", [:salseros, :strollers], :front_row),
      ruling("Every song we have, until dawn.", [:night_shift, :salseros], :strollers),
    ],
  },
]
