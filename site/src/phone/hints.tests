test "a call promises a show only while there are nights enough for one" {
  (nights, day, promise) = each(
    (0, 7, "The night counts"),
    (0, 8, "too few nights left"),
    (1, 8, "The night counts"),
    (1, 9, "too few nights left"),
    (2, 9, "It's the show"),
  )
  number = Number { chat: 2, captain: :mei, cast: [:mei, :dot, :bao], last_called: 1, nights }
  expect effect_on(number, :call, day).contains(promise)
}
