const noon = Time { day: 1, minute: 720 }
const mei = Person.neighbor(:mei)
const dot = Person.neighbor(:dot)

fn texts(messenger: Messenger, who: Person) -> List<Text> {
  messenger.inbox(who).map(message => message.words.text)
}

test "someone who leaves and comes back misses what was said in between" {
  var messenger = Messenger()
  chat = messenger.open(Chat { name: "Fans", kind: :side, members: [:you] })
  messenger.send(chat, :you, noon, "before", :chatter)
  messenger.join(chat, mei)
  messenger.send(chat, :you, noon, "during", :chatter)
  messenger.leave(chat, mei)
  messenger.send(chat, :you, noon, "between", :chatter)
  messenger.join(chat, mei)
  messenger.send(chat, :you, noon, "again", :chatter)
  expect texts(messenger, mei) == ["during", "again"]
  expect texts(messenger, dot) == []
}

test "a forward of a forward keeps its text and its author" {
  var messenger = Messenger()
  with_dot = messenger.direct_chat(:you, dot)
  between_them = messenger.direct_chat(dot, mei)
  with_mei = messenger.direct_chat(mei, :you)
  expect messenger.direct_chat(dot, :you) == with_dot

  messenger.send(with_dot, :you, noon, "Mei is bossy", :jab(:mei))
  expect not messenger.forward(with_mei, mei, noon, 0)
  expect messenger.forward(between_them, dot, noon, 0)
  expect messenger.forward(with_mei, mei, noon, 1)
  expect texts(messenger, :you) == ["Mei is bossy", "Mei is bossy"]
  expect messenger.inbox(mei).all(message => message.words.author == :you)
}
