// One chat's messages.
import icons { Icon }
import ../game
import ../rules/issues { issue_of }
import ../rules/messenger { Message }
import ../rules/moves { Place }
import ../rules/people { Person, names }
import ./casting { Playbill }
import ./composer { Composer }
import ./nav
import ./parts { ChatPicture, Portrait, Quote, TitleBar }
import ./pin_controls { PinButton, PinChange, PinStrip, anchor_of }
import ./threads { clock }

const typing_time = 800ms

pub view Conversation(place: Place) {
  // A chat of two has no thread until its first message.
  live thread = nav.inbox.first_where(it => it.place() == place)
  live messages: List<Message> = @thread?.messages else []
  live other: Person? = if place is :direct(who) { Person.neighbor(who) } else { @thread?.other }
  live pinned: Message? = if place is :group(chat) {
    game.current.club.messenger.pin_for(nav.owner, chat)
  } else {
    none
  }

  live unread_elsewhere =
    nav.inbox.sum(it => if it.place() == place { 0 } else { nav.unread_in(it) })

  // Replies are all there at once, but they're shown one at a time, as if they were being typed.
  var shown: Size = @messages.size

  var pin_change: PinChange? = none

  task type_replies {
    restart on @messages

    while @messages.get(@shown)?.sender is some(sender) {
      if sender != :you { await sleep(typing_time) }
      @shown += 1
    }
  }

  task mark_read {
    restart on @shown

    if nav.owner == :you and @messages.get(@shown - 1) is some(last) {
      game.mark_read(last.chat, last.id)
    }
  }

  <TitleBar unread={@unread_elsewhere}>
    <ChatPicture kind={@thread?.kind else :direct} other={@other}/>
    <hgroup>
      <h2>{@other?.label() else @thread?.title else ""}</h2>
      if nav.owner == :you and (@thread is not none or @other is not none) {
        <p>{subtitle(place)}</p>
      }
    </hgroup>
    if nav.owner == :you and @thread is some(found) and found.kind == :side {
      <button class="small" on.click={nav.open(:members(found.chat))}>
        <Icon name={icons.users}/>"Members"
      </button>
    }
  </TitleBar>
  if nav.owner == :you
      and place is :group(chat)
      and game.current.club.number_in(chat) is some(number) {
    <Playbill number={number}/>
  }
  if @pinned is some(pinned) { <PinStrip message={pinned}/> }
  <div
    class="scroller messages"
    role="log"
    aria-label="Messages"
    tabindex="0"
    follow={game.current.battery}
  >
    for i, message in @messages {
      if i >= @shown { continue }
      if @messages.get(i - 1)?.time.day != message.time.day {
        <p class="divider">"Day {message.time.day} · {issue_of(message.time.day).title}"</p>
      }
      <Bubble
        message={message}
        is_group={@other is none}
        is_pinned={message.id == @pinned?.id}
        on.pin={@pin_change = value}
      />
    }
    if @messages.get(@shown) is some(next) and next.sender != :you {
      <p class="typing" aria-hidden="true">"{next.sender.label()} is typing…"</p>
    }
    if @messages.is_empty() {
      <p class="divider">"You two have never written to each other."</p>
    }
  </div>
  if nav.owner == :you {
    <Composer place={place} chat={@thread?.chat} pin_change={edit @pin_change}/>
  }
}

fn subtitle(place: Place) -> Text {
  match place {
    :direct(who) => "{who.nature.label} · {game.current.club.minds.of(who).mood().label}"
    :group(chat) => names(game.current.club.neighbors_in(chat), most: 4)
  }
}

view Bubble(message: Message, is_group: Bool, is_pinned: Bool, on.pin: PinChange) {
  live is_own = message.sender == nav.owner

  if message.words.meaning == :notice {
    <p class="divider">{message.words.text}</p>
  } else {
    <div class="message" class.own={@is_own} class.pinned={is_pinned} id={anchor_of(message.id)}>
      if is_group and not @is_own { <Portrait person={message.sender}/> }
      <div class="bubble">
        if is_group and not @is_own {
          <b class="sender">
            {message.sender.label()} <small>
              {message.sender.as_neighbor()?.circle.label else ""}
            </small>
          </b>
        }
        if message.copy_of is none {
          <p>{message.words.text}</p>
        } else {
          <Quote words={message.words}/>
        }
        <time>{clock(message.time)}</time>
      </div>
      if game.current.can_send() {
        <div class="message-actions">
          <button
            class="ghost icon small forward"
            data-tip="Forward"
            aria-label="Forward “{message.words.text}”"
            on.click={nav.open(:forward(message.id))}
          >
            <Icon name={icons.forward}/>
          </button>
          <PinButton change={PinChange { message, is_unpin: is_pinned }} on.pick={on.pin(value)}/>
        </div>
      }
    </div>
  }
}
