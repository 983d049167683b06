import ../rules/club { Club }
import ../rules/openings { us, with_us }
import ../rules/playing { sent_by }
import ../rules/slights

test "a call promises a show only while there are nights enough for one" {
  (nights, day, promise) = each(
    (0, 7, "The night counts"),
    (0, 8, "too few nights left"),
    (1, 8, "The night counts"),
    (1, 9, "too few nights left"),
    (2, 9, "It's the show"),
  )
  number = Number { chat: 2, captain: :mei, cast: [:mei, :dot, :bao], last_called: 1, nights }
  expect answer_to_captain(number, :call, day).contains(promise)
}

test "a pin's draft promises a change only for a member, and only while there's a morning left" {
  (meaning, day, promise) = each(
    (Meaning.jab(:carmen), 9, " It will make Carmen trust you 2 less each morning."),
    (:jab(:carmen), 10, ""),
    (:praise(:mei), 1, ""),
  )
  warning = if day == 1 {
    ""
  } else {
    " This counts as writing here today, so outsiders may notice the chat."
  }

  var game = with_us()
  id = sent_by(edit game, :say(:group(us), meaning))
  expect pin(game.club.messenger, us, id, day)
    == "Keeps it at the top of the chat.{promise}{warning}"
}

// What the pins really do at dawn, in a draft's words.
fn at_dawn(club: Club) -> List<Text> {
  (before, is_over) = (Minds(), club.time.day == last_day)
  var after = Minds(), changes = List<Text>()
  if not is_over { pins.take_to_heart(edit after, club.messenger) }
  for who in Neighbor.all {
    gain = after.of(who).trust_in_you - before.of(who).trust_in_you
    if gain > 0 {
      changes.push("make {who.label} trust you {gain} more each morning")
    }

    if gain < 0 {
      changes.push("make {who.label} trust you {-gain} less each morning")
    }
  }

  changes
}

fn is_spotted_at_dusk(take club: Club) -> Bool {
  slights.count_at_dusk(edit club, :olek).any(it => it is :spotted(_, _))
}

test "a draft says what a change of pin starts and stops, warns if it shows the chat, and no more" {
  (day, is_written) = (each(Day(2), 9, 10), each(false, true))
  var club = Club(1)
  chat = club.open_side_chat("Us", [:rico, :hana])
  var options: List<MessageId?> = [none]
  for meaning in [
    Meaning.praise(:rico), :praise(:rico), :jab(:rico), :praise(:hana), :praise(:mei),
  ] {
    options.push(club.messenger.message_count())
    club.say(chat, :you, "…", meaning)
  }

  for was in options {
    var before = copy club
    before.set_pin(chat, was)
    before.time.day = day

    // Neither a member's message nor one of yours in another chat counts as writing here.
    before.say(chat, if is_written { :you } else { :neighbor(:hana) }, "Hello")
    before.say(before.chat_with(:rico), :you, "Hello")
    for now in options.filter(it => it != was) {
      var after = copy before
      after.set_pin(chat, now)
      draft = match (was, now) {
        (_, some(id)) => pin(before.messenger, chat, id, day)
        (some(id), none) => unpin(before.messenger, chat, id, day)
        else => panic("they differ")
      }

      var due = at_dawn(after).map(it => "will {it}")
      due += at_dawn(before).filter(it => not at_dawn(after).has(it)).map(it => "no longer {it}")
      if is_spotted_at_dusk(after) and not is_spotted_at_dusk(before) {
        due.push("outsiders may notice the chat")
      }

      said = draft.split_text(". ").list()[1..]
      expect (draft, said.size) == (draft, due.size)
      expect due.all(it => said.any(sentence => sentence.contains(it)))
    }
  }
}
