import ./openings { on_day_two, the_four, us, with_number }
import ./playing { call, dance, next_day, next_morning, send }
import ./season { Season }

// What's said in "Us" as the next day dawns.
fn talk_after(edit game: Season) -> List<Text> {
  dance(edit game)
  first = game.club.messenger.message_count()
  expect game.play(:sleep)
  game.club.messenger.inbox(:you)
    .filter(it => it.id >= first and it.chat == us)
    .map(it => "{it.sender.label()}: {it.words.text}")
}

const hanas_question = "Hana: Shall we meet tonight? Say the word, and I'll round them up."

test "two of the cast talk over a rehearsal, and then the captain asks whether to meet" {
  var game = on_day_two(with_number())
  call(edit game, us)
  expect talk_after(edit game) == [
    "Carmen: We got through it, Hana. Was it me who was late on the turn? Be honest.",
    "Hana: You were lovely, Carmen. We won't let anybody down. That's 2 down, 1 to go.",
    hanas_question,
  ]
}

test "a cast has nothing to talk over without a call" {
  var game = on_day_two(with_number())
  expect talk_after(edit game) == [hanas_question]
}

test "a cast talks about its show once, and nobody asks whether to meet" {
  var game = on_day_two(with_number())
  call(edit game, us)
  next_day(edit game)
  call(edit game, us)
  expect talk_after(edit game) == [
    "Hana: What a show, Omar. I was so proud of us.",
    "Omar: I wouldn't have missed it, Hana. And that was our show.",
  ]
  expect talk_after(edit game) == []
}

test "a cast's morning talk names a captain who stayed home" {
  var game = on_day_two(with_number(captain: :rico))
  call(edit game, us)
  for _ in 0..2 { send(edit game, :say(:direct(:rico), :jab(:rico))) }
  expect talk_after(edit game)[..2] == [
    "Hana: I was there at seven, Omar, but it never got going. It's a shame that Rico missed it.",
    "Omar: Chin up, Hana. At least we came. It doesn't count without the captain.",
  ]
}

test "a number that's called and then dropped is talked over, if two of its cast are left" {
  (removed, lines) = each((1, 2), (2, 2), (3, 0), (4, 0))
  var game = with_number(captain: :rico)
  next_morning(edit game)
  call(edit game, us)
  for who in the_four[..removed] { send(edit game, :remove(us, who)) }
  expect talk_after(edit game).size == lines
}

test "whoever came to a rehearsal, two different people talk it over, and name all who missed it" (
  came: [Bool; 4],
  outcome: Outcome,
) {
  var club = with_number().club
  present = List.filled_by(4, at => at).filter(at => came[at]).map(at => the_four[at])
  first = club.messenger.message_count()
  look_back(edit club, Rehearsal { ordinal: 0, number: club.numbers[0], present, outcome })

  [one, other] = club.messenger.inbox(:you).filter(it => it.id >= first) else panic("not two")
  expect one.sender != other.sender
  for who in the_four {
    is_speaker = one.sender == :neighbor(who) or other.sender == :neighbor(who)
    is_named = "{one.words.text} {other.words.text}".contains(who.label)
    expect (who, is_named) == (who, is_speaker or not present.has(who))
  }
}
