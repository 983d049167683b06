// Scripted seasons, as they were recorded. Only a change that's meant to alter them may do so.
import fnv
import json
import ./club { main_chat }
import ./people { Neighbor }
import ./players { Player, turns_of }
import ./season { Season }

// A hash of everyone's feelings after each turn, and of every lineup and the ending.
fn digest(player: Player, seeds: Int) -> Text {
  var story = ""
  for seed in 0..seeds {
    var played = Season(seed)
    for turn in turns_of(player, seed) {
      expect played.play(turn)
      story = fnv.hash_64(story + feelings(played)).hex(16)
    }

    for night in played.evenings {
      for troupe in [night.lineup.main] + night.lineup.rivals {
        story.add("{troupe.leader.label()}: {troupe.dancers.map(it => it.label()).join(" ")}\n")
      }
    }

    story.add(match played.phase {
      :over(:new_leader(who)) => "led by {who.label}"
      :over(:two_rivals(who)) => "split by {who.label}"
      else => "together"
    })
  }

  fnv.hash_64(story).hex(16)
}

fn feelings(played: Season) -> Text {
  var text = ""
  for who in Neighbor.all {
    mind = played.club.minds.of(who)
    text.add("{mind.trust_in_you} {json.encode(mind.grievances)}")
    for other in Neighbor.all { text.add(" {mind.trust_in(other)}") }
  }

  text
}

test "with no number, feelings, lineups and endings are just as they were recorded" {
  set_time_limit(120s)
  (player, recorded) = each(
    (Player.silent, "28222333f959ae0e"),
    (:hasty, "938d2307f97cb3f8"),
    (:careful, "2ea33d6117cbed03"),
    (:kingmaker, "e4b065ae2722506e"),
    (:reckless, "c134f1aa7151bbe8"),
  )
  expect digest(player, 4) == recorded
}

test "with no pin, seasons full of numbers are just as they were recorded" {
  set_time_limit(120s)
  expect digest(:showman, 8) == "b6937975ea3a925c"
}

// A hash of who's waiting for an answer after each turn, and of everything on everyone's phone.
fn message_digest(player: Player, seeds: Int) -> Text {
  var story = ""
  for seed in 0..seeds {
    var played = Season(seed)
    for turn in turns_of(player, seed) {
      expect played.play(turn)
      story.add("{played.club.questions.map(it => "{it.id}").join(" ")}\n")
    }

    for who in played.club.messenger.chats[main_chat].members {
      for it in played.club.messenger.inbox(who) {
        story.add("{it.id} {it.chat} {it.sender.label()}: {it.words.text}\n")
      }
    }
  }

  fnv.hash_64(story).hex(16)
}

test "every phone's messages, and the questions that wait, are just as they were recorded" {
  set_time_limit(120s)
  (player, recorded) = each(
    (Player.careful, "2c9dd71062f4c34c"),
    (:reckless, "c29494f3936aced0"),
    (:showman, "feab0b262b4efb46"),
    (:pinner, "d57e1c1778fe9a1b"),
  )
  expect message_digest(player, 4) == recorded
}
