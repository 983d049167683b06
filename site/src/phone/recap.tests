import ../rules/club { Number }

test "the recap of a rehearsal with too few says who stayed home and who danced apart" {
  lineup = Lineup {
    main: Troupe { leader: :you, dancers: [:neighbor(:mei), :neighbor(:dot)] },
    rivals: [Troupe { leader: :neighbor(:stan), dancers: [:neighbor(:gus)] }],
  }

  number = Number { chat: 0, captain: :mei, cast: [:mei, :dot, :gus, :bao, :lou], last_called: 1 }
  rehearsal = Rehearsal { ordinal: 0, number, present: [:mei, :dot], outcome: :too_few }
  expect review(rehearsal, lineup, [Chat { name: "Us", kind: :side, members: [] }]).text
    == "Mei's number from “Us” was called, but the night didn't count. It takes 3 of the cast, and Bao and Lou stayed home while Gus danced apart."
}
