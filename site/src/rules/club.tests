fn Club.trust(self, who: Neighbor) -> Int { @minds.of(who).trust_in_you }

test "a ruling pleases one house and upsets another, each neighbor by their nature" {
  var club = Club(1)
  club.say(main_chat, :you, "Salsa first!", :ruling(1, 1))
  expect [Neighbor.rico, :mei, :pearl, :hana, :bao, :stan].map(who => club.trust(who))
    == [53, 38, 37, 65, 56, 48]
  expect Neighbor.all.filter(who => club.minds.of(who).holds(:overruled(1)))
    == [:mei, :pearl, :dot, :hana, :walter]
}

test "a jab hurts nobody until it's forwarded, and then only once" {
  var club = Club(1)
  chat = club.chat_with(:kat)
  club.say(chat, :you, "Mei is bossy", :jab(:mei))
  expect (club.trust(:kat), club.trust(:mei)) == (66, 48)

  onward = club.chat_between(:kat, :mei)
  club.forward(onward, :neighbor(:kat), 0)
  club.forward(onward, :neighbor(:kat), 0)
  expect club.trust(:mei) == 26 and club.minds.of(:mei).grievances == [:mocked(:mei)]
  expect club.trust(:pearl) == 52
}

test "a side chat flatters its members, and stings an outsider who sees it until they're added" {
  var club = Club(1)
  chat = club.open_side_chat("Us", [:dot, :lou])
  expect club.trust(:dot) == 68 and club.minds.of(:dot).trust_in(:lou) == 72

  club.forward(club.chat_between(:dot, :lupe), :neighbor(:dot), 0)
  expect club.trust(:lupe) == 48 and club.minds.of(:lupe).grievances == [:left_out(chat)]
  club.add(chat, :lupe)
  expect club.minds.of(:lupe).grievances == []
}

const the_eight: List<Neighbor> = [:mei, :pearl, :dot, :bao, :hana, :walter, :rico, :carmen]

// The trust between Mei and each of these, which has to be the same both ways.
fn Club.ties_to_mei(self, others: [Neighbor]) -> List<Int> {
  expect others.all(who => @minds.of(:mei).trust_in(who) == @minds.of(who).trust_in(:mei))
  others.map(who => Int(@minds.of(:mei).trust_in(who)))
}

test "a chat of eight brings its guests closer" {
  var club = Club(1)
  expect club.ties_to_mei([:rico, :dot, :pearl]) == [40, 62, 70] and club.trust(:mei) == 48
  _ = club.open_side_chat("Us", the_eight)
  expect club.ties_to_mei([:rico, :dot, :pearl]) == [72, 76, 78] and club.trust(:mei) == 54
}

test "a chat of nine brings nobody closer, even once it has shrunk to eight" {
  var club = Club(1)
  chat = club.open_side_chat("Us", the_eight + [Neighbor.lupe])
  expect club.ties_to_mei([:rico, :dot, :pearl, :lupe]) == [40, 62, 70, 40]
  expect club.trust(:mei) == 53
  club.remove(chat, :lupe)
  expect club.ties_to_mei([:rico, :dot, :pearl, :lupe]) == [40, 62, 70, 40]
}

test "an eighth member grows closer to the rest, and a ninth neither does nor undoes that" {
  var club = Club(1)
  chat = club.open_side_chat("Us", the_eight[..7])
  club.add(chat, :carmen)
  club.add(chat, :grace)
  expect club.ties_to_mei([:carmen, :rico, :grace]) == [72, 72, 40]
}

test "a chat of all thirty changes nobody's trust in another" {
  before = Club(1)
  var club = copy before
  _ = club.open_side_chat("Us", Neighbor.all)
  for who in Neighbor.all {
    expect Neighbor.all.map(other => club.minds.of(who).trust_in(other))
      == Neighbor.all.map(other => before.minds.of(who).trust_in(other))
  }
}

test "Lupe's first side chat means as much after she has been left out of one" {
  var club = Club(1)
  _ = club.open_side_chat("Us", [:dot, :lou])
  club.forward(club.chat_between(:dot, :lupe), :neighbor(:dot), 0)
  _ = club.open_side_chat("Others", [:lupe, :gus])
  expect club.trust(:lupe) == 56 - 8 + 12
}

type Part = founding_member | added_later | left_out
type Parts = List<(Part, Bool)> where it.size <= 8

test "a welcome is worth less just for the earlier ones, whatever has been forwarded" (
  parts: Parts,
) {
  var club = Club(1), welcomes = 0
  for (role, is_told) in parts {
    opening = club.messenger.message_count()
    club.reset_trust(:lupe)
    guests: List<Neighbor> = if role == :founding_member {
      [:dot, :lou, :lupe]
    } else {
      [:dot, :lou]
    }

    chat = club.open_side_chat("Us", guests)
    var gain = club.trust(:lupe) - 50
    if is_told {
      club.forward(club.chat_between(:dot, :lupe), :neighbor(:dot), opening)
    }

    if role == :added_later {
      club.reset_trust(:lupe)
      club.add(chat, :lupe)
      gain = club.trust(:lupe) - 50
    }

    if role != :left_out { welcomes += 1 }
    expect gain == if role == :left_out { 0 } else { 11 / welcomes }
  }
}

fn Club.reset_trust(edit self, who: Neighbor) {
  change = 50 - @trust(who)
  @minds.of(who).warm_to_you(change)
}

test "someone who's removed is told so, and hears nothing after that" {
  var club = Club(1)
  chat = club.open_side_chat("Us", [:dot, :lou])
  club.remove(chat, :dot)
  club.say(chat, :you, "Dot talks too much", :jab(:dot))
  expect club.minds.of(:dot).grievances == [:removed(:dot)]
}

test "praise wears thin" {
  var club = Club(1)
  for _ in 0..3 { club.say(main_chat, :you, "Bravo", :praise(:lou)) }
  expect club.trust(:lou) == 56 + 12 + 6 + 4
}

test "exposing a private jab costs its author friends, and costs you the author" {
  var club = Club(1)
  club.say(club.chat_with(:rico), :neighbor(:rico), "Pearl is asleep", :jab(:pearl))
  club.forward(main_chat, :you, 0)
  expect club.minds.of(:pearl).trust_in(:rico) == 15
  expect club.minds.of(:rico).grievances == [:leaked(:rico)]
}

test "nor can it make Dot upset about the opening song that she wanted" {
  var club = Club(1)
  club.say(main_chat, :you, "Jasmine Flower first, same as ever.", :ruling(1, 0))
  club.minds.of(:dot).warm_to_you(-40)
  club.say(main_chat, :neighbor(:rico), "That song!", :plot(:overruled(1)))
  expect club.minds.of(:dot).grievances == []
}

test "someone who would follow two founders stays with the first" {
  var club = Club(1)
  for who in [Neighbor.mei, :priya] { club.say(main_chat, :you, "Bossy", :jab(who)) }
  expect club.found(:mei, :mocked(:mei), "First") == 1
  expect club.found(:dev, :mocked(:priya), "Second") == 2

  second = club.breakaways[1]
  expect club.neighbors_in(1).has(:priya) and second.keeps(club.minds, :priya)
  expect not club.admit(second, :priya) and not club.neighbors_in(2).has(:priya)
}

test "an apology for one leak doesn't cover the next" {
  var club = Club(1)
  chat = club.chat_with(:mei)
  for secret in ["I want the solo", "My hip is bad"] { club.say(chat, :neighbor(:mei), secret) }
  club.forward(main_chat, :you, 0)
  club.say(chat, :you, "Sorry", :apology(:leaked(:mei)))
  club.forward(main_chat, :you, 1)
  expect club.minds.of(:mei).grievances == [:leaked(:mei)]
}

test "showing someone their own words isn't a leak" {
  var club = Club(1)
  club.say(club.open_side_chat("Us", [:mei, :omar]), :neighbor(:mei), "My hip is bad")
  club.forward(club.chat_with(:mei), :you, 1)
  expect club.minds.of(:mei).grievances == []
}
