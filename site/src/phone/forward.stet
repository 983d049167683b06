// Passing a message on. There's nowhere to edit it.
import ../game
import ../rules/meaning { MessageId }
import ../rules/moves { Place }
import ../rules/people { Neighbor }
import ./nav
import ./parts { Faces, Quote, TitleBar }

pub view Forward(id: MessageId) {
  var destination: Place? = none

  live message = game.current.club.messenger.message_for(:you, id)

  fn send() {
    place = @destination else return
    if game.play(:send(:forward(id, place))) { nav.finish_at(:conversation(place)) }
  }

  <TitleBar><h2>"Forward to…"</h2></TitleBar>
  <div class="scroller sheet">
    if @message is some(found) { <Quote words={found.words}/> }
    <div class="row destinations">
      for thread in nav.inbox {
        if thread.kind == :direct { continue }
        <button
          class="small"
          aria-pressed={@destination == thread.place()}
          on.click={@destination = thread.place()}
        >
          {thread.title}
        </button>
      }
    </div>
    <Faces
      people={Neighbor.all}
      chosen={Neighbor.all.filter(who => @destination == Place.direct(who))}
      on.pick={@destination = Place.direct(value)}
    />
  </div>
  <footer class="actions">
    <p class="hint">
      "It goes word for word. If it was private, its author won't like finding out."
    </p>
    <button
      class="primary"
      disabled={@destination is none or not game.current.can_send()}
      on.click={send()}
    >
      "Forward"
    </button>
  </footer>
}
