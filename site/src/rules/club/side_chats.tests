import ../playing { trust }

test "a side chat flatters its members, and stings an outsider who sees it until they're added" {
  var club = Club(1)
  chat = club.open_side_chat("Us", [:dot, :lou])
  expect trust(club, :dot) == 68 and club.minds.of(:dot).trust_in(:lou) == 72

  club.forward(club.chat_between(:dot, :lupe), :neighbor(:dot), 0)
  expect trust(club, :lupe) == 48 and club.minds.of(:lupe).grievances == [:left_out(chat)]
  club.add(chat, :lupe)
  expect club.minds.of(:lupe).grievances == []
}

const the_eight: List<Neighbor> = [:mei, :pearl, :dot, :bao, :hana, :walter, :rico, :carmen]

// The trust between Mei and each of these, which has to be the same both ways.
fn Club.ties_to_mei(self, others: [Neighbor]) -> List<Int> {
  expect others.all(who => @minds.of(:mei).trust_in(who) == @minds.of(who).trust_in(:mei))
  others.map(who => Int(@minds.of(:mei).trust_in(who)))
}

test "a chat of eight brings its guests closer" {
  var club = Club(1)
  expect club.ties_to_mei([:rico, :dot, :pearl]) == [40, 62, 70] and trust(club, :mei) == 48
  _ = club.open_side_chat("Us", the_eight)
  expect club.ties_to_mei([:rico, :dot, :pearl]) == [72, 76, 78] and trust(club, :mei) == 54
}

test "a chat of nine brings nobody closer, even once it has shrunk to eight" {
  var club = Club(1)
  chat = club.open_side_chat("Us", the_eight + [Neighbor.lupe])
  expect club.ties_to_mei([:rico, :dot, :pearl, :lupe]) == [40, 62, 70, 40]
  expect trust(club, :mei) == 53
  club.remove(chat, :lupe)
  expect club.ties_to_mei([:rico, :dot, :pearl, :lupe]) == [40, 62, 70, 40]
}

test "an eighth member grows closer to the rest, and a ninth neither does nor undoes that" {
  var club = Club(1)
  chat = club.open_side_chat("Us", the_eight[..7])
  club.add(chat, :carmen)
  club.add(chat, :grace)
  expect club.ties_to_mei([:carmen, :rico, :grace]) == [72, 72, 40]
}

test "a chat of all thirty changes nobody's trust in another" {
  before = Club(1)
  var club = copy before
  _ = club.open_side_chat("Us", Neighbor.all)
  for who in Neighbor.all {
    expect Neighbor.all.map(other => club.minds.of(who).trust_in(other))
      == Neighbor.all.map(other => before.minds.of(who).trust_in(other))
  }
}

test "Lupe's first side chat means as much after she has been left out of one" {
  var club = Club(1)
  _ = club.open_side_chat("Us", [:dot, :lou])
  club.forward(club.chat_between(:dot, :lupe), :neighbor(:dot), 0)
  _ = club.open_side_chat("Others", [:lupe, :gus])
  expect trust(club, :lupe) == 56 - 8 + 12
}

type Part = founding_member | added_later | left_out
type Parts = List<(Part, Bool)> where it.size <= 8

test "a welcome is worth less just for the earlier ones, whatever has been forwarded" (
  parts: Parts,
) {
  var club = Club(1), welcomes = 0
  for (role, is_told) in parts {
    opening = club.messenger.message_count()
    club.reset_trust(:lupe)
    guests: List<Neighbor> = if role == :founding_member {
      [:dot, :lou, :lupe]
    } else {
      [:dot, :lou]
    }

    chat = club.open_side_chat("Us", guests)
    var gain = trust(club, :lupe) - 50
    if is_told {
      club.forward(club.chat_between(:dot, :lupe), :neighbor(:dot), opening)
    }

    if role == :added_later {
      club.reset_trust(:lupe)
      club.add(chat, :lupe)
      gain = trust(club, :lupe) - 50
    }

    if role != :left_out { welcomes += 1 }
    expect gain == if role == :left_out { 0 } else { 11 / welcomes }
  }
}

fn Club.reset_trust(edit self, who: Neighbor) {
  change = 50 - trust(self, who)
  @minds.of(who).warm_to_you(change)
}

test "someone who's removed is told so, and hears nothing after that" {
  var club = Club(1)
  chat = club.open_side_chat("Us", [:dot, :lou])
  club.remove(chat, :dot)
  club.say(chat, :you, "Dot talks too much", :jab(:dot))
  expect club.minds.of(:dot).grievances == [:removed(:dot)]
}
