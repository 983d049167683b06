import ./issues { issue_of }

test "a promise is about the next day's issue, and keeping it pleases the asker" (day: Day) {
  favor = favor_of(day)
  for answer in favor.answers {
    if answer.meaning is :promise(due, choice) {
      expect due == day + 1
      expect issue_of(due).rulings[choice].pleases.has(favor.asker.circle)
    }
  }
}
