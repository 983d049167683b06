// Saying something unprompted: choose what kind of thing, then whom it's about, and then send it.
import ../game
import ../rules/meaning { Meaning }
import ../rules/moves { Place }
import ../rules/people { Neighbor }
import ./hints
import ./parts { Choice, Faces }

pub table Intent | label: Str  | emoji: Str | prompt: Str {
  check_in       | "Check in"  | "☕"       | "Ask how things are"
  invite         | "Invite"    | "💃"       | "Ask them to come tonight"
  praise         | "Praise"    | "👏"       | "Say something nice about someone"
  jab            | "Gossip"    | "🤫"       | "Take a dig at someone"
  handover       | "Let lead"  | "📣"       | "Hand someone tonight's lead"
  apologize      | "Apologize" | "🙏"       | "Say sorry"
}

fn about(intent: Intent, who: Neighbor) -> Meaning? {
  match intent {
    :praise => :praise(who)
    :jab => :jab(who)
    :handover => :handover(who)
    else => none
  }
}

// Everything of this kind that could be said here now.
fn meanings(intent: Intent, place: Place) -> List<Meaning> {
  all: List<Meaning> = match intent {
    :check_in => [:check_in]
    :invite => [:invitation]
    :apologize => moves.known_grievances(game.current.club).map(it => Meaning.apology(it))
    else => Neighbor.all.filter_map(who => about(intent, who))
  }

  all.filter(meaning => game.current.allows(:send(:say(place, meaning))))
}

pub view Intents(place: Place, on.pick: Intent) {
  <div class="intents">
    for intent in Intent.all {
      <button
        class="small"
        aria-label={intent.label}
        disabled={meanings(intent, place).is_empty()}
        on.click={on.pick(intent)}
      >
        "{intent.emoji} {intent.label}"
      </button>
    }
  </div>
}

pub view Remark(place: Place, intent: Intent, on.done) {
  var subject: Neighbor? = none

  live possible = meanings(intent, place)
  live subjects = Neighbor.all.filter(who => about(intent, who) is some(it) and @possible.has(it))
  live drafts = if @subject is some(who) {
    @possible.filter(it => about(intent, who) == it)
  } else {
    @possible
  }

  <header>
    <b>{intent.prompt}</b>
    <button class="small ghost" autofocus on.click={on.done()}>"Cancel"</button>
  </header>
  if @subjects.size > 1 and @subject is none {
    <Faces people={@subjects} on.pick={@subject = value}/>
  } else {
    for i, meaning in @drafts key i {
      <Choice
        text={moves.line_for(game.current.club, place, meaning).text}
        hint={hints.effect(
          meaning,
          moves.readers(game.current.club, place),
          game.current.club.minds,
        )}
        on.click={if game.play(:send(:say(place, meaning))) { on.done() }}
      />
    }
  }
}
