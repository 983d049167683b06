import ./aftermath
import ./club { Club, main_chat }
import ./grapevine
import ./openings { us }
import ./playing { last_word, send, sent_by, start_chat, trust, trust_of }
import ./season { Season }

test "a ruling pleases one house and upsets another, each neighbor by their nature" {
  var club = Club(1)
  club.say(main_chat, :you, "Salsa first!", :ruling(1, 1))
  expect [Neighbor.rico, :mei, :pearl, :hana, :bao, :stan].map(who => trust(club, who))
    == [53, 38, 37, 65, 56, 48]
  expect Neighbor.all.filter(who => club.minds.of(who).holds(:overruled(1)))
    == [:mei, :pearl, :dot, :hana, :walter]
}

test "a jab hurts nobody until it's forwarded, and then only once" {
  var club = Club(1)
  chat = club.chat_with(:kat)
  club.say(chat, :you, "Mei is bossy", :jab(:mei))
  expect (trust(club, :kat), trust(club, :mei)) == (66, 48)

  onward = club.chat_between(:kat, :mei)
  club.forward(onward, :neighbor(:kat), 0)
  club.forward(onward, :neighbor(:kat), 0)
  expect trust(club, :mei) == 26 and club.minds.of(:mei).grievances == [:mocked(:mei)]
  expect trust(club, :pearl) == 52
}

test "praise wears thin" {
  var club = Club(1)
  for _ in 0..3 { club.say(main_chat, :you, "Bravo", :praise(:lou)) }
  expect trust(club, :lou) == 56 + 12 + 6 + 4
}

test "exposing a private jab costs its author friends, and costs you the author" {
  var club = Club(1)
  club.say(club.chat_with(:rico), :neighbor(:rico), "Pearl is asleep", :jab(:pearl))
  club.forward(main_chat, :you, 0)
  expect club.minds.of(:pearl).trust_in(:rico) == 15
  expect club.minds.of(:rico).grievances == [:leaked(:rico)]
}

test "an apology for one leak doesn't cover the next" {
  var club = Club(1)
  chat = club.chat_with(:mei)
  for secret in ["I want the solo", "My hip is bad"] { club.say(chat, :neighbor(:mei), secret) }
  club.forward(main_chat, :you, 0)
  club.say(chat, :you, "Sorry", :apology(:leaked(:mei)))
  club.forward(main_chat, :you, 1)
  expect club.minds.of(:mei).grievances == [:leaked(:mei)]
}

test "showing someone their own words isn't a leak" {
  var club = Club(1)
  club.say(club.open_side_chat("Us", [:mei, :omar]), :neighbor(:mei), "My hip is bad")
  club.forward(club.chat_with(:mei), :you, 1)
  expect club.minds.of(:mei).grievances == []
}

test "a speech can't make Dot upset about the opening song that she wanted" {
  var club = Club(1)
  club.say(main_chat, :you, "Jasmine Flower first, same as ever.", :ruling(1, 0))
  club.minds.of(:dot).warm_to_you(-40)
  club.say(main_chat, :neighbor(:rico), "That song!", :plot(:overruled(1)))
  expect club.minds.of(:dot).grievances == []
}

test "Mei challenges you about the dig that Kat forwarded, and Joy about the chat" {
  var game = Season(1)
  expect start_chat(edit game, "Us", [:kat, :omar]) == us
  send(edit game, :say(:group(us), :jab(:mei)))
  expect trust_of(game, [:mei]) == [18]
  expect game.club.minds.of(:mei).grievances == [:left_out(us), :mocked(:mei)]
  expect last_word(game, :mei) == "This was sent to me. Would you care to explain it?"
  expect last_word(game, :joy)
    == "So there's another chat, and I'm not in it. Was it something I did?"

  challenge = game.club.questions.last_where(it => it.asker == :mei) else panic("she didn't ask")
  send(edit game, :answer(challenge.id, 0))
  expect game.club.minds.of(:mei).heard
    .any(it => it.text == "I'm sorry for what I said about you. It was cheap.")
  expect trust_of(game, [:mei]) == [25] and game.club.minds.of(:mei).grievances == [:left_out(us)]
}

test "Gus complains of the dig that you forward to him yourself" {
  var game = Season(1)
  expect start_chat(edit game, "Us", [:hana, :omar]) == us
  send(edit game, :forward(sent_by(edit game, :say(:group(us), :jab(:gus))), :direct(:gus)))
  expect trust_of(game, [:gus]) == [7]
  expect game.club.minds.of(:gus).grievances == [:left_out(us), :mocked(:gus)]
  expect last_word(game, :gus)
    == "I'm not upset about that dig at me. It's fine. It's completely fine."
}

// Nobody outside the chat knows of it until they get the dig, whose id this also returns.
fn with_a_dig(seed: Int, target: Neighbor, is_the_second: Bool) -> (Club, MessageId) {
  var club = Club(seed)
  if is_the_second { club.say(main_chat, :you, "Clumsy", :jab(target)) }
  chat = club.open_side_chat("Us", [:kat, :dot, :vera])
  dig = club.messenger.message_count()
  club.first_fresh = dig
  club.say(chat, :you, "Bossy", :jab(target))
  (club, dig)
}

// Whatever they've brought up is the dig if that has upset them, and otherwise the chat.
fn check_complaints(club: Club, dig: MessageId, target: Neighbor) -> List<Neighbor> {
  chat = club.messenger.message_for(:you, dig)?.chat else panic("you wrote it")
  var speakers = List<Neighbor>()
  for message in club.messenger.inbox(:you) {
    (:neighbor(who), :complaint(about)) = (message.sender, message.words.meaning) else continue
    mind = club.minds.of(who)
    right: Grievance = if mind.holds(:mocked(target)) { :mocked(target) } else { :left_out(chat) }
    expect (who, about) == (who, right) and mind.holds(:left_out(chat))
    speakers.push(who)
  }

  speakers
}

test "whoever you forward a dig to complains of it if it upsets them, and otherwise of the chat" (
  target: Neighbor,
  is_the_second: Bool,
) {
  (before, dig) = with_a_dig(1, target, is_the_second)
  for reader in Neighbor.all.filter(who => who is not (:kat | :dot | :vera)) {
    var club = copy before
    aftermath.play_out(edit club, :forward(dig, :direct(reader)), is_battery_flat: true)
    expect check_complaints(club, dig, target) == [reader]
  }
}

test "whoever speaks up about a spreading dig names it if it upsets them, and otherwise the chat" (
  seed: u8,
  target: Neighbor,
  is_the_second: Bool,
  is_to_the_club: Bool,
) {
  var (club, dig) = with_a_dig(seed, target, is_the_second)
  if is_to_the_club {
    aftermath.play_out(edit club, :forward(dig, :group(main_chat)), is_battery_flat: true)
  }

  for _ in 0..3 { grapevine.spread(edit club) }
  speakers = check_complaints(club, dig, target)
  if is_to_the_club {
    expect speakers.size == 1
  } else if target.nature is :proud | :touchy {
    expect speakers.has(target)
  }
}
