// Small views that several of the phone's screens share.
import icons { Icon }
import ../game
import ../rules/messenger { Kind, Words }
import ../rules/mind { Mood }
import ../rules/people { Neighbor, Person }
import ../scene/face { Bust }
import ../scene/looks { shirt_of }
import ./nav

pub view Portrait(person: Person) {
  live mood: Mood =
    person.as_neighbor().map(who => game.current.club.minds.of(who).mood()) else :content

  <svg class="portrait" viewBox="-22 -23 44 44" aria-hidden="true" style.color={shirt_of(person)}>
    <Bust person={person} mood={@mood}/>
  </svg>
}

pub view ChatPicture(kind: Kind, other: Person?) {
  if other is some(person) {
    <Portrait person={person}/>
  } else {
    <span class="portrait emblem kind-{kind.name}">
      <Icon
        name={match kind {
          :club => icons.music
          :breakaway => icons.flame
          else => icons.lock
        }}
      />
    </span>
  }
}

// The top of a screen, whose Back button counts what's unread elsewhere.
pub view TitleBar(children: view(), unread: Size = 0) {
  <header class="title-bar">
    <button class="ghost back" aria-label="Back" autofocus on.click={nav.back()}>
      <Icon name={icons.chevron_left}/>
      if unread > 0 { <span class="unread">"{unread}"</span> }
    </button>
    children()
  </header>
}

// A button for each neighbor, six to a row, so that all thirty make a row for each house.
pub view Faces(people: [Neighbor], chosen: [Neighbor]? = none, on.pick: Neighbor) {
  <div class="faces">
    for who in people {
      <button
        type="button"
        class="plain face"
        aria-pressed={chosen?.has(who)}
        on.click={on.pick(who)}
      >
        <Portrait person={:neighbor(who)}/>
        {who.label}
      </button>
    }
  </div>
}

// A message that one press sends.
pub view Choice(text: Str, hint: Str, ...button) {
  <button class="plain choice" ...>
    <span>{text}</span>
    <small>{hint}</small>
    <Icon name={icons.send_horizontal}/>
  </button>
}

pub view Quote(words: Words) {
  <blockquote>
    <cite>"Forwarded · {words.author.label()} wrote"</cite>
    <p>{words.text}</p>
  </blockquote>
}
