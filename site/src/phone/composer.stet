// The foot of a conversation, where you choose what to send.
import ../game
import ../rules/club { Question }
import ../rules/meaning { ChatId }
import ../rules/moves { Place }
import ./hints

pub view Composer(place: Place, chat: ChatId?) {
  <footer class="composer" tabindex="-1">
    if game.current.can_send() {
      if game.current.club.questions.last_where(it => it.chat == chat) is some(question) {
        <Answers place={place} question={question}/>
      }
    } else {
      <p class="hint">
        match game.current.phase {
          :daytime => "Your battery is flat. It's time to go down to the lot."
          :night => "Your phone is charging until morning."
          :over(_) => "The season is over."
        }
      </p>
    }
  </footer>
}

view Answers(place: Place, question: Question) {
  <div class="choices" role="group" aria-label="Answers to {question.asker.label}">
    for choice, line in moves.answers(game.current.club, question) key choice {
      is_allowed = game.current.allows(:send(:answer(question.id, choice)))
      <button
        class="plain choice"
        disabled={not is_allowed}
        on.click={_ = game.play(:send(:answer(question.id, choice)))}
      >
        <span>{line.text}</span>
        <small>
          {
            if is_allowed {
              hints.effect(line.meaning, moves.readers(game.current.club, place))
            } else {
              "Someone is already leading tonight."
            }
          }
        </small>
      </button>
    }
  </div>
}
