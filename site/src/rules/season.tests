fn Season.answer(edit self, is_public: Bool, choice: Size) -> Bool {
  question =
    @club.questions.first_where(it => (it.chat == main_chat) == is_public) else return false
  @play(:send(:answer(question.id, choice)))
}

test "the battery lasts five messages, and is full again in the morning" {
  var season = Season(1)
  hello = Turn.send(:say(:direct(:lou), :check_in))
  for _ in 0..5 { expect season.play(hello) }
  expect not season.play(hello) and not season.play(:sleep)
  expect season.play(:go_dancing) and not season.play(:go_dancing)
  expect season.play(:sleep) and season.day() == 2 and season.battery == 5
}

test "a broken promise is forwarded to the whole club, and a kept one isn't" {
  choice = each(0, 1)
  var season = replay(1, [:go_dancing, :sleep, :go_dancing, :sleep])
  expect season.answer(is_public: false, choice: 0)
  expect season.play(:go_dancing) and season.play(:sleep)
  expect season.answer(is_public: true, choice: choice)

  seen_by_gus = season.club.messenger.inbox(:neighbor(:gus)).map(it => it.words.text)
  expect seen_by_gus.has("The smooth patch is yours, Rico. I promise.") == (choice == 1)
  expect season.club.minds.of(:carmen).holds(:broken_promise(4)) == (choice == 1)
}

test "only one neighbor can be asked to lead each night" {
  var season = Season(1)
  expect not season.play(:send(:say(:direct(:lou), :handover(:gus))))
  expect season.play(:send(:say(:direct(:lou), :handover(:lou))))
  expect not season.play(:send(:say(:direct(:gus), :handover(:gus))))
}

test "a side chat needs a name and two different guests, and the main chat keeps everyone" {
  move = each(
    Move.start_chat(" ", [:mei, :dot]),
    :start_chat("Us", [:mei]),
    :start_chat("Us", [:mei, :mei]),
    :remove(main_chat, :mei),
    :say(:group(99), :invitation),
    :say(:direct(:mei), :apology(:overruled(1))),
  )
  expect not Season(1).allows(:send(move))
}
