import random
import ./aftermath

// Each of these is a chat's id in `club_with_every_kind_of_chat`.
const side_chat: ChatId = 1
const with_lou: ChatId = 2
const between_neighbors: ChatId = 3
const breakaway: ChatId = 4
const nowhere: ChatId = 5

fn club_with_every_kind_of_chat() -> Club {
  var club = Club(1)
  club.say(main_chat, :you, "Mei is bossy", :jab(:mei))
  expect club.open_side_chat("Us", [:mei, :lou]) == side_chat
  expect club.chat_with(:lou) == with_lou
  expect club.chat_between(:mei, :lou) == between_neighbors
  expect club.found(:mei, :mocked(:mei), "Them") == breakaway
  club
}

test "you can add and remove people in a side chat, and in no other" {
  chat = each(main_chat, side_chat, with_lou, between_neighbors, breakaway, nowhere)
  club = club_with_every_kind_of_chat()
  addable = Neighbor.all.count(who => is_allowed(club, :add(chat, who)))
  removable = Neighbor.all.count(who => is_allowed(club, :remove(chat, who)))
  expect (addable, removable) == if chat == side_chat { (28, 2) } else { (0, 0) }
}

test "you can't write or forward to a chat that you aren't in" {
  chat = each(main_chat, side_chat, between_neighbors, breakaway, nowhere)
  club = club_with_every_kind_of_chat()
  is_yours = chat == main_chat or chat == side_chat
  expect is_allowed(club, :say(:group(chat), :check_in)) == is_yours
  expect is_allowed(club, :forward(0, :group(chat))) == is_yours
}

type Change = start(order: u8, size: ChatSize) | add_or_remove(Neighbor)
type ChatSize = Size where 2 <= it <= 30
type Changes = List<Change> where it.size <= 8

test "only newcomers to a chat of up to eight grow closer to its members, and nobody else changes" (
  first_size: ChatSize,
  changes: Changes,
) {
  var club = Club(1), members = List<Neighbor>(), chat: ChatId = 0
  for change in [Change.start(0, first_size)] + changes {
    before = copy club.minds
    var newcomers = List<Neighbor>()
    move: Move = match change {
      :start(order, size) => {
        var luck = random.new(order)
        (members, chat) = (luck.sample(Neighbor.all, size), club.messenger.chats.size)
        newcomers = members
        :start_chat("Us", members)
      }
      :add_or_remove(who) if members.has(who) => {
        members.retain(member => member != who)
        :remove(chat, who)
      }
      :add_or_remove(who) => {
        members.push(who)
        newcomers = [who]
        :add(chat, who)
      }
    }

    expect is_allowed(club, move)
    aftermath.play_out(edit club, move, is_battery_flat: true)
    for who in Neighbor.all {
      for other in Neighbor.all {
        have_met =
          members.has(who) and members.has(other) and (newcomers.has(who) or newcomers.has(other))
        was = before.of(who).trust_in(other)
        gain = if have_met and members.size <= 8 and was < 80 { (80 - was) * 4 / 5 } else { 0 }
        expect (who, other, club.minds.of(who).trust_in(other)) == (who, other, was + gain)
      }
    }
  }
}

test "you can't forward a message that you never received" {
  var club = club_with_every_kind_of_chat()
  secret = club.messenger.message_count()
  club.say(breakaway, :neighbor(:mei), "We strike at dawn")
  expect not is_allowed(club, :forward(secret, :group(main_chat)))
}
