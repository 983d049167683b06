// One person's inbox, sorted into the conversations that their phone lists.
import ../rules/meaning { ChatId }
import ../rules/messenger { Kind, Message, Messenger, Time }
import ../rules/moves { Place }
import ../rules/people { Person }

// `other` is who it's with, if it's a chat of two.
pub data Thread {
  key chat: ChatId,
  kind: Kind,
  title: Text,
  other: Person?,
  messages: List<Message>,
}

// The one with the latest message comes first.
pub fn threads_of(messenger: Messenger, owner: Person) -> List<Thread> {
  // The threads have all of the owner's messages and no others, each in its own chat and in order.
  spec received = messenger.inbox(owner)
  claim every thread in result {
    thread.messages == received.filter(it => it.chat == thread.chat)
  }

  claim every message in received {
    any thread in result { thread.chat == message.chat }
  }

  inbox = messenger.inbox(owner)
  var found = Map<ChatId, Thread>()
  for at, message in inbox {
    invariant every id, thread in found {
      thread.chat == id and thread.messages == inbox[..at].filter(it => it.chat == id)
    }

    invariant every earlier in inbox[..at] { found.has(earlier.chat) }

    chat = messenger.chats[message.chat]
    other = if chat.kind == :direct { chat.members.first_where(it => it != owner) } else { none }
    empty = Thread {
      chat: message.chat,
      kind: chat.kind,
      title: other?.label() else chat.name,
      other,
      messages: [],
    }

    found.get_or_insert(message.chat, empty).messages.push(message)
  }

  found.values().sorted_by(thread => -Int(thread.messages.last()?.id else 0))
}

pub fn Thread.place(self) -> Place {
  if @other is some(:neighbor(who)) { :direct(who) } else { :group(@chat) }
}

pub fn Thread.preview(self) -> Text {
  claim if @messages.last() is some(latest) and latest.copy_of is not none {
    result == "Forwarded: {latest.words.text}"
  }

  last = @messages.last() else return ""
  if last.copy_of is not none { return "Forwarded: {last.words.text}" }
  if last.words.meaning == :notice or last.sender == @other { return last.words.text }
  "{last.sender.label()}: {last.words.text}"
}

pub fn clock(time: Time) -> Text {
  hour = time.minute / 60
  "{(hour + 11) % 12 + 1}:{(time.minute % 60).zero_pad(2)} {if hour < 12 { "am" } else { "pm" }}"
}

expect clock(Time { day: 1, minute: 8 * 60 + 5 }) == "8:05 am"
expect clock(Time { day: 1, minute: 12 * 60 + 20 }) == "12:20 pm"
