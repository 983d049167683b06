test "every day has three rulings, and none pleases the house that it upsets" (day: Day) {
  expect issue_of(day).rulings.size == 3
  expect issue_of(day).rulings.all(it => not it.pleases.has(it.upsets))
}

test "no house has to be upset on any day" (day: Day) {
  expect Set.of(issue_of(day).rulings.map(it => it.upsets)).size == 3
}
