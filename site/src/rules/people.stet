// The thirty neighbors. They live in five houses, and each house is a circle of six.
import json { Json }

pub table Circle | label: Str {
  front_row      | "The Front Row"
  salseros       | "The Salseros"
  night_shift    | "The Night Shift"
  strollers      | "The Strollers"
  back_bench     | "The Back Bench"
}

pub table Nature | label: Str  | habit: Str {
  proud          | "Proud"     | "Could run this club, and might start a chat to say so."
  gossip         | "Gossip"    | "Forwards anything juicy to whoever it concerns."
  touchy         | "Touchy"    | "Takes every slight harder, and hates to be left out."
  loyal          | "Loyal"     | "Tells you what's being said behind your back."
  shy            | "Shy"       | "Says little, and may have hidden talents."
  easygoing      | "Easygoing" | "Shrugs off a decision that goes the wrong way."
}

pub table Neighbor | label: Str | circle: Circle | nature: Nature | about: Str {
  mei              | "Mei"      | :front_row     | :proud         | "Has stood front and center for eleven years."
  pearl            | "Pearl"    | :front_row     | :touchy        | "Still remembers who skipped her 60th."
  dot              | "Dot"      | :front_row     | :gossip        | "Ran a switchboard, and never really stopped."
  bao              | "Bao"      | :front_row     | :easygoing     | "Brings sliced pears for everybody."
  hana             | "Hana"     | :front_row     | :loyal         | "Carries spare batteries for your speaker."
  walter           | "Walter"   | :front_row     | :shy           | "Only came to hold Hana's bag."
  rico             | "Rico"     | :salseros      | :proud         | "Placed third in Cali in 1994. Ask him."
  carmen           | "Carmen"   | :salseros      | :touchy        | "Dances in heels, on asphalt, on principle."
  lupe             | "Lupe"     | :salseros      | :gossip        | "Cuts everyone's hair and hears everything."
  inez             | "Inez"     | :salseros      | :shy           | "Practices in the laundry room at midnight."
  tito             | "Tito"     | :salseros      | :loyal         | "Drives the 14 bus, always on the beat."
  paco             | "Paco"     | :salseros      | :easygoing     | "Arrives for the last song, delighted."
  grace            | "Grace"    | :night_shift   | :proud         | "Head nurse. Has a rota for this too."
  omar             | "Omar"     | :night_shift   | :loyal         | "Guards a museum, and your reputation."
  femi             | "Femi"     | :night_shift   | :gossip        | "Dispatches taxis and rumors."
  joy              | "Joy"      | :night_shift   | :touchy        | "Has not slept properly since March."
  yusuf            | "Yusuf"    | :night_shift   | :shy           | "A baker with suspiciously good footwork."
  bea              | "Bea"      | :night_shift   | :easygoing     | "A paramedic. This is not an emergency."
  priya            | "Priya"    | :strollers     | :proud         | "Has made a slide deck about the club."
  dev              | "Dev"      | :strollers     | :easygoing     | "Dances with a twin on each arm."
  kat              | "Kat"      | :strollers     | :gossip        | "Is in forty chats and has muted none."
  neil             | "Neil"     | :strollers     | :touchy        | "Checks who has read his messages."
  amara            | "Amara"    | :strollers     | :loyal         | "You once found her toddler's shoe."
  suki             | "Suki"     | :strollers     | :shy           | "Toured with a ballet, and never mentions it."
  stan             | "Stan"     | :back_bench    | :proud         | "Shop steward, retired in name only."
  vera             | "Vera"     | :back_bench    | :gossip        | "Keeps binoculars. For birds."
  gus              | "Gus"      | :back_bench    | :touchy        | "Has two new knees and many old complaints."
  lou              | "Lou"      | :back_bench    | :easygoing     | "Does the same step to every song."
  edna             | "Edna"     | :back_bench    | :loyal         | "Is 91, and has outlasted six organizers."
  olek             | "Olek"     | :back_bench    | :shy           | "Tunes pianos, and counts under his breath."
}

pub Neighbor is Json

// Anyone who has a phone.
pub type Person = you | neighbor(Neighbor)

pub fn Person.label(self) -> Text {
  match self {
    :you => "You"
    :neighbor(who) => who.label
  }
}

pub fn Person.as_neighbor(self) -> Neighbor? {
  if self is :neighbor(who) { who } else { none }
}

// Each neighbor is close to the two on either side in this ring, one from their own house and one
// from another. It's a single ring, so no smaller chat can be made without parting two friends.
const ring: List<Neighbor> = [
  :mei, :pearl, :vera, :stan, :omar, :grace, :amara, :suki, :inez, :lupe,
  :dot, :bao, :lou, :gus, :paco, :tito, :femi, :joy, :kat, :neil,
  :walter, :hana, :edna, :olek, :yusuf, :bea, :carmen, :rico, :dev, :priya,
]

pub fn Neighbor.close_friends(self) -> List<Neighbor> {
  at = ring.find(self) else panic("everyone is in the ring")
  [ring[(at + ring.size - 1) % ring.size], ring[(at + 1) % ring.size]]
}

// People take it personally when something is done to them, their house or a close friend.
pub fn Neighbor.cares_about(self, other: Neighbor) -> Bool {
  @circle == other.circle or @close_friends().has(other)
}

// Joins names as in "Mei, Dot and Bao", or "Mei, Dot and 4 others" if there are over `most`.
pub fn names(people: [Neighbor], most: Size = 30) -> Text {
  var labels = people.map(who => Text(who.label))
  if labels.size > most > 1 {
    labels.truncate(most - 1)
    labels.push("{people.size - most + 1} others")
  }

  last = labels.pop() else return "nobody"
  if labels.is_empty() { last } else { "{labels.join(", ")} and {last}" }
}
