// The foot of a conversation, where you choose what to send.
import ../game
import ../rules/club { Question }
import ../rules/meaning { ChatId }
import ../rules/moves { Place }
import ../rules/season { Turn }
import ./casting { Casting }
import ./hints
import ./parts { Choice }
import ./pin_controls { PinChange, PinDraft }
import ./remarks { Intent, Intents, Remark }

pub view Composer(place: Place, chat: ChatId?, edit pin_change: PinChange?) {
  var intent: Intent? = none
  var is_casting = false

  live side_chat = if chat is some(id) and moves.is_side_chat(game.current.club, id) {
    chat
  } else {
    none
  }

  <footer class="composer" tabindex="-1">
    if @pin_change is some(change) and game.current.allows(change.turn()) {
      <PinDraft key={change.message.id} change={change} on.done={@pin_change = none}/>
    } else if game.current.can_send() and @intent is some(chosen) {
      <Remark place={place} intent={chosen} on.done={@intent = none}/>
    } else if game.current.can_send() and @is_casting and @side_chat is some(id) {
      <Casting chat={id} on.done={@is_casting = false}/>
    } else if game.current.can_send() {
      if game.current.club.questions.last_where(it => it.chat == chat) is some(question) {
        <Answers key={question.id} place={place} question={question}/>
      }
      <Intents place={place} on.pick={@intent = value}/>
      if @side_chat is not none {
        <button class="small put-on" aria-label="Put on a number" on.click={@is_casting = true}>
          "🎭 Put on a number"
        </button>
      }
    } else {
      <p class="hint">
        match game.current.phase {
          :daytime => "Your battery is flat. It's time to go down to the lot."
          :night => "Your phone is charging until morning."
          :over(_) => "The season is over."
        }
      </p>
    }
  </footer>
}

view Answers(place: Place, question: Question) {
  live readers = moves.readers(game.current.club, place)
  live number = game.current.club.number_in(question.chat)

  <div class="choices" role="group" aria-label="Answers to {question.asker.label}">
    for choice, line in moves.answers(game.current.club, question) key choice {
      turn = Turn.send(:answer(question.id, choice))
      is_allowed = game.current.allows(turn)
      hint = if line.meaning is :call | :drop and @number is some(number) {
        hints.answer_to_captain(number, line.meaning, game.current.day())
      } else if is_allowed {
        hints.effect(line.meaning, @readers, game.current.club.minds)
      } else {
        "Someone is already leading tonight."
      }
      <Choice
        text={line.text}
        hint={hint}
        disabled={not is_allowed}
        on.click={_ = game.play(turn)}
      />
    }
  </div>
}
