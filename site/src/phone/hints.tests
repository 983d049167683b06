import ../rules/pinners { sent_by, with_us }
import ../rules/troupers { us }

test "a call promises a show only while there are nights enough for one" {
  (nights, day, promise) = each(
    (0, 7, "The night counts"),
    (0, 8, "too few nights left"),
    (1, 8, "The night counts"),
    (1, 9, "too few nights left"),
    (2, 9, "It's the show"),
  )
  number = Number { chat: 2, captain: :mei, cast: [:mei, :dot, :bao], last_called: 1, nights }
  expect effect_on(number, :call, day).contains(promise)
}

test "a pin's draft promises a change only for a member, and only while there's a morning left" {
  (meaning, day, promise) = each(
    (Meaning.jab(:carmen), 9, "It will make Carmen trust you 2 less each morning."),
    (:jab(:carmen), 10, "It won't change anyone's trust."),
    (:praise(:mei), 1, "It won't change anyone's trust."),
  )
  var game = with_us()
  id = sent_by(edit game, :say(:group(us), meaning))
  expect pin(game.club.messenger, us, id, day).ends_with(promise)
}
