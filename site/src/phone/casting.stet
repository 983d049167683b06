// Putting on a number, and the strip above a chat that says how its number is going.
import ../game
import ../rules/club {
  Number, Progress, Refusal, largest_cast, last_day_to_start, nights_needed, smallest_cast,
}
import ../rules/meaning { ChatId }
import ../rules/people { Neighbor, names }
import ../rules/wording
import ./hints
import ./parts { Choice, Faces }

pub view Casting(chat: ChatId, on.done) {
  var captain: Neighbor? = none

  live cast = game.current.club.neighbors_in(chat)
  live refusal = game.current.club.refusal_of_number(chat)

  <header>
    <b>
      {if @refusal is none { "Pick the number's captain" } else { "Can't put on a number" }}
    </b>
    <button class="small ghost" autofocus on.click={on.done()}>"Cancel"</button>
  </header>
  if @refusal is some(refusal) {
    <p class="refusal" role="alert">{reason(refusal)}</p>
  } else if @captain is some(who) and @cast.has(who) {
    <Choice
      text={wording.casting(who)}
      hint={hints.casting(who, @cast)}
      on.click={if game.play(:send(:put_on(chat, who))) { on.done() }}
    />
  } else {
    <Faces people={@cast} on.pick={@captain = value}/>
  }
}

fn reason(refusal: Refusal) -> Text {
  match refusal {
    :has_had_one => "This chat has already put on a number, and each chat gets only one."
    :too_late => "It's too late. A number has to start by day {last_day_to_start}."
    :wrong_size(size) =>
      "A number takes {smallest_cast} to {largest_cast} neighbors, and this chat has {size}."
    :already_cast(busy) =>
      "{names(busy)} {if busy.size == 1 { "is" } else { "are" }} already in another cast."
  }
}

table prefix(progress: Progress) -> Str {
  :rehearsing => ""
  :shown      => "Shown · "
  :dropped    => "Dropped · "
}

pub view Playbill(number: Number) {
  <section class="playbill" aria-label="The number">
    <p>
      <b>"Captain: {number.captain.label}"</b>
      <span>"{prefix(number.progress)}{number.nights} of {nights_needed} nights counted"</span>
    </p>
    <p>"Cast: {names(number.cast)}"</p>
  </section>
}
