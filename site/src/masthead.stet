import icons { Icon }
import widgets/dialog
import ./game
import ./rules/club { largest_cast, last_day_to_start, nights_needed, smallest_cast }
import ./rules/ending { lasting_size, majority }
import ./rules/meaning { last_day }
import ./rules/pins { daily_pull }
import ./rules/reactions { intimate_size }
import ./rules/season { full_battery }
import ./rules/slights { patience_days }

pub view Masthead() {
  var is_helping = false

  <header class="masthead">
    <h1>"The Parking Lot " <span>"Group Chat"</span></h1>
    <button class="ghost small" aria-label="How to play" on.click={@is_helping = true}>
      <Icon name={icons.info}/><span class="wide-only">"How to play"</span>
    </button>
    <button
      class="ghost icon"
      aria-label="New season"
      data-tip="New season"
      disabled={game.turn_count == 0}
      on.click={game.ask_to_start_over()}
    >
      <Icon name={icons.rotate_ccw}/>
    </button>
  </header>
  if @is_helping { <Help on.close={@is_helping = false}/> }
  <dialog.ConfirmDialog/>
}

view Help(on.close) {
  <dialog.Dialog aria-label="Instructions" on.close={on.close()}>
    <div class="stack">
      <h2 tabindex="-1" autofocus>"Ten nights, thirty neighbors"</h2>
      <p>
        <b>"You can send {full_battery} messages a day. "</b>
        "Starting a chat or a number, changing a chat's members and forwarding each count as one. People notice a question that you leave unanswered."
      </p>
      <p>
        <b>"Watch the windows. "</b>
        "A cloud means that someone is unhappy with you. Check in to learn why, and then you can apologize."
      </p>
      <p>
        <b>"Side chats cut both ways. "</b>
        "Up to {intimate_size} people can be invited or apologized to in person with one message, and a chat that small also brings its members closer to each other. But their friends feel left out, and after {patience_days} silent days the members feel dropped."
      </p>
      <p>
        <b>"Put on a number. "</b>
        "By day {last_day_to_start}, a side chat of {smallest_cast} to {largest_cast} can start one, if none of them is in another cast. Pick a captain, and call the cast each day. A night counts if the captain and {smallest_cast - 1} others of them dance with the club, and {nights_needed} such nights make a show. That wins you the cast's trust, and those who see it forgive being left out, but it also makes a star of the captain. A number that's dropped, or isn't shown before day {last_day}, upsets its cast."
      </p>
      <p>
        <b>"Pin what matters. "</b>
        "A side chat can keep one message at its top, and pinning or unpinning it costs a message. Each morning, a member who finds your praise of them pinned trusts you {daily_pull} more, and one who finds your dig at them, {daily_pull} less."
      </p>
      <p>
        <b>"Words travel. "</b>
        "People see only what's sent while they're in a chat, or what's forwarded to them, word for word."
      </p>
      <p>
        <b>"Grievances gather. "</b>
        "A proud neighbor may start a chat with those who trust them and share one. If {lasting_size} of them, with the founder, still feel that way on the last night, the club splits. But if {majority} others trust one neighbor, and more than they trust you, it has a new leader instead. Those are that neighbor's backers, and the evening's recap warns you as they gather."
      </p>
      <button class="primary" on.click={on.close()}>"Got it"</button>
    </div>
  </dialog.Dialog>
}
