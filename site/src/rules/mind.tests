test "a grievance costs trust once, and an apology settles it for good" {
  var mind = Mind(:dot)
  mind.resent(:overruled(1), 10)
  mind.resent(:overruled(1), 10)
  expect (mind.trust_in_you, mind.goodwill(), mind.mood()) == (46, 40, :unsure)

  mind.hear_apology(:overruled(1), 5)
  mind.resent(:overruled(1), 10)
  expect (mind.trust_in_you, mind.goodwill(), mind.mood()) == (51, 51, :content)
}

test "repeating an offense reopens it" {
  var mind = Mind(:dot)
  mind.resent_afresh(:mocked(:dot), 10)
  mind.hear_apology(:mocked(:dot), 0)
  mind.resent_afresh(:mocked(:dot), 10)
  expect mind.grievances == [:mocked(:dot)] and mind.trust_in_you == 36
}

test "a third apology isn't believed, and a needless one isn't counted" {
  var mind = Mind(:dot)
  mind.hear_apology(:mocked(:gus), 5)
  for day in 1..=3 {
    mind.resent(:overruled(day), 0)
    mind.hear_apology(:overruled(day), 5)
  }

  expect mind.grievances == [:overruled(3)] and mind.trust_in_you == 66
}

test "each neighbor has a mind of their own" {
  var minds = Minds()
  minds.of(:mei).warm_to(:rico, 500)
  expect minds.of(:mei).trust_in(:rico) == 100 and minds.of(:dot).trust_in(:rico) == 40
}
