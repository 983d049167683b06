import ../game
import ./nav
import ./parts { ChatPicture }

pub view ChatList() {
  <ul class="chats">
    for thread in nav.inbox {
      unread = nav.unread_in(thread)
      is_waiting = game.current.phase == :daytime
        and game.current.club.questions.any(it => it.chat == thread.chat)
      <li>
        <button class="plain chat-row" on.click={nav.open(:conversation(thread.place()))}>
          <ChatPicture kind={thread.kind} other={thread.other}/>
          <span class="gist">
            <span>
              <b>{thread.title}</b> if is_waiting { <em class="waiting">"wants an answer"</em> }
            </span>
            <small>{thread.preview()}</small>
          </span>
          if unread > 0 { <span class="unread">"{unread}"</span> }
        </button>
      </li>
    }
  </ul>
  if game.current.day() == 1 {
    <aside class="welcome">
      <b>"You run the dance club now."</b>
      <p>
        "Thirty neighbors dance in the lot each evening, and it closes in ten nights. Try to keep them together."
      </p>
      <p>
        "Open a chat and choose a reply, and watch the faces in the windows. Then go down to the lot and see who comes."
      </p>
    </aside>
  }
}
