// The strip above a chat that shows its pin.
import icons { Icon }
import ../rules/meaning { MessageId }
import ../rules/messenger { Message }

// The id of the element that draws a message.
pub fn anchor_of(id: MessageId) -> HtmlName { "message-{id}" }

pub view PinStrip(message: Message) {
  live author = message.words.author.label()

  <button class="plain pin-strip" on.click={Window.scroll_into_view(anchor_of(message.id))}>
    <Icon name={icons.pin}/>
    <span class="sr-only">"Pinned: "</span>
    <span>
      <b>
        {if message.copy_of is none { @author } else { "Forwarded · {@author} wrote" }}
      </b>
      <span class="words">{message.words.text}</span>
    </span>
  </button>
}
