// Who's in the breakaways' chats. Who may be is decided in breakaways.stet.
part of club

// Those who aren't in any breakaway.
pub fn Club.unattached(self) -> List<Neighbor> {
  claim every who in result {
    every it in @breakaways { not @messenger.chats[it.chat].members.has(:neighbor(who)) }
  }

  Neighbor.all.filter(who => @is_unattached(who))
}

fn Club.is_unattached(self, who: Neighbor) -> Bool {
  not @breakaways.any(it => @messenger.is_member(it.chat, :neighbor(who)))
}

// Returns the new chat, if enough people would follow.
pub fn Club.found(edit self, founder: Neighbor, grievance: Grievance, name: Str) -> ChatId? {
  spec was = old self
  claim if result is some(chat) {
    chat == was.messenger.chats.size
      and @messenger.chats == was.messenger.chats + [@messenger.chats[chat]]
      and @breakaways.last() is some(made)
      and @breakaways == was.breakaways + [made]
      and (made.chat, made.founder, made.grievance) == (chat, founder, grievance)
      and @messenger.chats[chat].members.size >= 3
      and @messenger.chats[chat].members.has(:neighbor(founder))
      and every member in @messenger.chats[chat].members {
        member is :neighbor(who) and has_cause(was.minds, who, made)
      }
  } else {
    @messenger.chats == was.messenger.chats and @breakaways == was.breakaways
  }

  claim identical(@minds, was.minds)

  made = try breakaways.found(edit @messenger, @minds, founder, grievance, @unattached(), name)
  @breakaways.push(made)
  made.chat
}

// Returns whether they joined.
pub fn Club.admit(edit self, breakaway: Breakaway, who: Neighbor) -> Bool {
  require @breakaways.has(breakaway)
  spec was = old self
  claim if result {
    has_cause(was.minds, who, breakaway)
      and changes_only_members_of(breakaway.chat, was.messenger.chats, @messenger.chats)
      and every member in @messenger.chats[breakaway.chat].members {
        member == :neighbor(who) or was.messenger.chats[breakaway.chat].members.has(member)
      }
  } else {
    @messenger.chats == was.messenger.chats
  }

  claim identical(@minds, was.minds) and @breakaways == was.breakaways

  @is_unattached(who) and breakaway.admit(edit @messenger, @minds, who)
}

pub fn Club.leave_breakaway(edit self, chat: ChatId, who: Neighbor) {
  require @messenger.chats[chat].kind == :breakaway
  claim every other: Person {
    @messenger.is_member(chat, other)
      == (other != :neighbor(who) and old @messenger.is_member(chat, other))
  }

  @messenger.leave(chat, :neighbor(who))
}

// Forgets the breakaways that everyone has left.
pub fn Club.disband_empty(edit self) {
  @breakaways = @breakaways.filter(it => not @messenger.chats[it.chat].members.is_empty())
}

spec fn has_cause(minds: Minds, who: Neighbor, breakaway: Breakaway) -> Bool {
  minds.of(who).grievances.has(breakaway.grievance)
    and minds.of(who).trust_in(breakaway.founder) >= 60
}

spec fn share_nobody(one: Chat, other: Chat) -> Bool {
  every member in one.members { not other.members.has(member) }
}

spec fn adds_to_no_breakaway(was: [Chat], now: [Chat]) -> Bool {
  every id, chat in now {
    if chat.kind == :breakaway {
      id < was.size
        and was[id].kind == :breakaway
        and every member in chat.members { was[id].members.has(member) }
    }
  }
}
