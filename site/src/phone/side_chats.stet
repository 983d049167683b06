// Starting a side chat, and changing who's in one.
import unicode
import widgets/combobox { MultiSelect, Option }
import ../game
import ../rules/meaning { ChatId }
import ../rules/moves { Move, is_side_chat, longest_chat_name }
import ../rules/people { Neighbor, names }
import ../rules/reactions { intimate_size }
import ../rules/slights { friends_left_out }
import ./hints
import ./nav
import ./parts { Faces, TitleBar }

const suggested_names: List<Text> = [
  "Inner Circle", "Snack Committee", "The Sensible Ones", "Quick Question", "Not A Clique",
]

pub view NewChat() {
  var name = ""
  var search = ""

  live side_chats = game.current.club.messenger.chats.count(chat => chat.kind == :side)
  live suggestion: Text = suggested_names.get(@side_chats) else "Side Chat {@side_chats + 1}"
  live matches = Neighbor.all.filter(who => who.name.starts_with(@search.trim().lower_ascii()))

  fn start() {
    chat = game.current.club.messenger.chats.size
    typed = unicode.trim(@name)
    if game.play(
      :send(:start_chat(if typed.is_empty() { @suggestion } else { typed }, nav.guests))
    ) {
      nav.finish_at(:conversation(:group(chat)))
    }
  }

  <TitleBar><h2>"New side chat"</h2></TitleBar>
  <div class="scroller sheet">
    <input
      aria-label="Chat name"
      placeholder="Name it, or call it “{@suggestion}”"
      maxlength={longest_chat_name}
      value={edit @name}
    />
    <MultiSelect
      aria-label="Members"
      placeholder="Add people"
      chosen={as_options(nav.guests)}
      options={as_options(@matches)}
      on.search={@search = value}
      on.change={nav.set_guests(value.filter_map(option => Neighbor.from_name(option.value)))}
    />
    <Faces people={Neighbor.all} chosen={nav.guests} on.pick={nav.pick(value)}/>
  </div>
  <footer class="actions">
    <p class="hint forecast" role="status">{forecast(nav.guests)}</p>
    <button
      class="primary"
      disabled={nav.guests.size < 2 or not game.current.can_send()}
      on.click={start()}
    >
      "Start the chat"
    </button>
  </footer>
}

fn as_options(people: [Neighbor]) -> List<Option> {
  people.map(who => Option { value: who.name, label: who.label })
}

fn forecast(guests: [Neighbor]) -> Text {
  if guests.size < 2 {
    return "Choose at least two. The smaller the chat, the more trusted they'll feel."
  }

  outsiders = friends_left_out(guests)
  risk = if outsiders.is_empty() {
    "That's everybody."
  } else {
    "{names(outsiders, most: 5)} may feel left out."
  }

  if guests.size > intimate_size { "{risk} It's too big to feel personal." } else { risk }
}

pub view Members(chat: ChatId) {
  var selected: Neighbor? = none

  live members: List<Neighbor> = if is_side_chat(game.current.club, chat) {
    game.current.club.neighbors_in(chat)
  } else {
    []
  }

  live number = game.current.club.number_in(chat)
  live chosen = Neighbor.all.filter(who => who == @selected)

  fn change(move: Move) {
    if game.play(:send(move)) { nav.back() }
  }

  <TitleBar><h2>"Members"</h2></TitleBar>
  <div class="scroller sheet">
    <h3>"In this chat"</h3>
    <Faces people={@members} chosen={@chosen} on.pick={@selected = value}/>
    <h3>"Not in it"</h3>
    <Faces
      people={Neighbor.all.filter(who => not @members.has(who))}
      chosen={@chosen}
      on.pick={@selected = value}
    />
  </div>
  if game.current.can_send() {
    <footer class="actions">
      match @selected {
        none => <p class="hint">"Choose someone to add or remove."</p>
        some(who) if @members.has(who) => {
          <p class="hint">{hints.removal(who, @number)}</p>
          <button class="primary" on.click={change(:remove(chat, who))}>
            "Remove {who.label}"
          </button>
        }
        some(who) => {
          <p class="hint">{hints.addition(who, @number)}</p>
          <button class="primary" on.click={change(:add(chat, who))}>"Add {who.label}"</button>
        }
      }
    </footer>
  }
}
