// Each of these is a chat's id in `club_with_every_kind_of_chat`.
const side_chat: ChatId = 1
const with_lou: ChatId = 2
const between_neighbors: ChatId = 3
const breakaway: ChatId = 4
const nowhere: ChatId = 5

fn club_with_every_kind_of_chat() -> Club {
  var club = Club(1)
  club.say(main_chat, :you, "Mei is bossy", :jab(:mei))
  expect club.open_side_chat("Us", [:mei, :lou]) == side_chat
  expect club.chat_with(:lou) == with_lou
  expect club.chat_between(:mei, :lou) == between_neighbors
  expect club.found(:mei, :mocked(:mei), "Them") == breakaway
  club
}

test "you can add and remove people in a side chat, and in no other" {
  chat = each(main_chat, side_chat, with_lou, between_neighbors, breakaway, nowhere)
  club = club_with_every_kind_of_chat()
  addable = Neighbor.all.count(who => is_allowed(club, :add(chat, who)))
  removable = Neighbor.all.count(who => is_allowed(club, :remove(chat, who)))
  expect (addable, removable) == if chat == side_chat { (28, 2) } else { (0, 0) }
}

test "you can't write or forward to a chat that you aren't in" {
  chat = each(main_chat, side_chat, between_neighbors, breakaway, nowhere)
  club = club_with_every_kind_of_chat()
  is_yours = chat == main_chat or chat == side_chat
  expect is_allowed(club, :say(:group(chat), :check_in)) == is_yours
  expect is_allowed(club, :forward(0, :group(chat))) == is_yours
}

test "you can't forward a message that you never received" {
  var club = club_with_every_kind_of_chat()
  secret = club.messenger.message_count()
  club.say(breakaway, :neighbor(:mei), "We strike at dawn")
  expect not is_allowed(club, :forward(secret, :group(main_chat)))
}
