// Pinning a message, and the strip above a chat that shows its pin.
import icons { Icon }
import ../game
import ../rules/meaning { Day, MessageId }
import ../rules/messenger { Message, Messenger }
import ../rules/season { Turn }
import ./hints
import ./parts { Choice }

// A pin or an unpin that's been chosen, and not yet sent.
pub data PinChange { message: Message, is_unpin: Bool }

pub fn PinChange.turn(self) -> Turn {
  :send(
    if @is_unpin { :unpin(@message.chat, @message.id) } else { :pin(@message.chat, @message.id) }
  )
}

fn PinChange.verb(self) -> Str {
  if @is_unpin { "Unpin" } else { "Pin" }
}

fn PinChange.hint(self, messenger: Messenger, today: Day) -> Text {
  (chat, id) = (@message.chat, @message.id)
  if @is_unpin {
    hints.unpin(messenger, chat, id, today)
  } else {
    hints.pin(messenger, chat, id, today)
  }
}

pub view PinButton(change: PinChange, on.pick: PinChange) {
  if game.current.allows(change.turn()) {
    <button
      class="ghost small pin"
      aria-label="{change.verb()} “{change.message.words.text}”"
      on.click={on.pick(change)}
    >
      {change.verb()}
    </button>
  }
}

pub view PinDraft(change: PinChange, on.done) {
  live hint = change.hint(game.current.club.messenger, game.current.day())

  <header class="pin-draft">
    <b>"{change.verb()} this message"</b>
    <button class="small ghost" autofocus on.click={on.done()}>"Cancel"</button>
  </header>
  <Choice
    text="“{change.message.words.text}”"
    hint={@hint}
    on.click={if game.play(change.turn()) { on.done() }}
  />
}

// The id of the element that draws a message.
pub fn anchor_of(id: MessageId) -> HtmlName { "message-{id}" }

pub view PinStrip(message: Message) {
  live author = message.words.author.label()

  <button class="plain pin-strip" on.click={Window.scroll_into_view(anchor_of(message.id))}>
    <Icon name={icons.pin}/>
    <span class="sr-only">"Pinned: "</span>
    <span>
      <b>
        {if message.copy_of is none { @author } else { "Forwarded · {@author} wrote" }}
      </b>
      <span class="words">{message.words.text}</span>
    </span>
  </button>
}
