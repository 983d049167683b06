import ../game
import ./nav
import ./parts { ChatPicture }

pub view ChatList() {
  <ul class="chats">
    for thread in nav.inbox {
      unread = nav.unread_in(thread)
      is_waiting = game.current.phase == :daytime
        and game.current.club.questions.any(it => it.chat == thread.chat)
      <li>
        <button class="plain chat-row" on.click={nav.open(:conversation(thread.place()))}>
          <ChatPicture kind={thread.kind} other={thread.other}/>
          <span class="gist">
            <span>
              <b>{thread.title}</b> if is_waiting { <em class="waiting">"wants an answer"</em> }
            </span>
            <small>{thread.preview()}</small>
          </span>
          if unread > 0 { <span class="unread">"{unread}"</span> }
        </button>
      </li>
    }
  </ul>
}
