// Starting your side chats, and changing who's in them.
part of club

// The number is written out, so that a slip in a constant can't change the promise too.
spec fn is_crowd(chat: Chat) -> Bool { chat.members.count(member => member != :you) > 8 }

pub fn Club.open_side_chat(edit self, name: Str, guests: [Neighbor]) -> ChatId {
  claim every who: Neighbor {
    @messenger.chats[result].members.has(:neighbor(who)) == guests.has(who)
  }

  claim every who in guests { cannot_feel_left_out(@minds.of(who), result) }
  claim if is_crowd(@messenger.chats[result]) { keeps_ties(old @minds, @minds) }

  chat = @messenger.open(Chat { name, kind: :side, members: [:you] })
  @bring_in(chat, guests)
  @say(chat, :you, "Just us in here. You're the ones I can really talk to.", :opened)
  chat
}

pub fn Club.add(edit self, chat: ChatId, guest: Neighbor) {
  claim every who: Person {
    @messenger.is_member(chat, who)
      == (who == :neighbor(guest) or old @messenger.is_member(chat, who))
  }

  claim cannot_feel_left_out(@minds.of(guest), chat)
  claim if is_crowd(@messenger.chats[chat]) { keeps_ties(old @minds, @minds) }

  @bring_in(chat, [guest])
  @say(chat, :you, "I've added {guest.label}, who should have been here all along.", :added(guest))
}

pub fn Club.remove(edit self, chat: ChatId, who: Neighbor) {
  claim every other: Person {
    @messenger.is_member(chat, other)
      == (other != :neighbor(who) and old @messenger.is_member(chat, other))
  }

  @say(chat, :you, "{who.label}, I'm taking you off this chat.", :removed(who))

  // They go before the number does, so they neither resent its end nor hear the complaint.
  is_the_end = @cut_from_cast(chat, who)
  @messenger.leave(chat, :neighbor(who))
  if is_the_end { @drop(chat) }
  slights.rule_out_silences(edit @minds.of(who), chat, @questions)
}

// The newcomers and the members grow closer, if the chat is small once they're all in it.
fn Club.bring_in(edit self, chat: ChatId, newcomers: [Neighbor]) {
  require @messenger.chats[chat].kind == :side
  claim every who: Person {
    @messenger.is_member(chat, who)
      == (old @messenger.is_member(chat, who) or (who is :neighbor(it) and newcomers.has(it)))
  }

  claim if is_crowd(@messenger.chats[chat]) { keeps_ties(old @minds, @minds) }

  // This is the only way into a side chat, so nobody who has been in one resents it as a secret.
  claim every who in newcomers { cannot_feel_left_out(@minds.of(who), chat) }

  for at, guest in newcomers {
    invariant every who in newcomers[..at] { cannot_feel_left_out(@minds.of(who), chat) }

    @messenger.join(chat, :neighbor(guest))
    @minds.of(guest).come_into(chat)
  }

  members = @neighbors_in(chat)
  if members.size > intimate_size { return }
  for who in members {
    for other in members {
      if newcomers.has(who) or newcomers.has(other) { @minds.of(who).draw_close_to(other) }
    }
  }
}
