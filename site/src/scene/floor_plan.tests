import ../rules/people { Neighbor }

fn troupe(people: [Neighbor]) -> List<Troupe> {
  leader = people.first() else return []
  [Troupe { leader: :neighbor(leader), dancers: people[1..].map(who => Person.neighbor(who)) }]
}

test "however the thirty are split, all are in the picture, and nearest to their own partner" {
  for first in 0..=30 {
    for second in first..=30 {
      main = Troupe {
        leader: :you,
        dancers: Neighbor.all[..first].map(who => Person.neighbor(who)),
      }

      plan = patches(Lineup {
        main,
        rivals: troupe(Neighbor.all[first..second]) + troupe(Neighbor.all[second..]),
      })

      all = plan.flat_map(patch => patch.spots)
      expect all.size == 31 and all.all(spot => 30 <= spot.x <= 970 and 430 <= spot.y <= 760)
      for patch in plan {
        for i, spot in patch.spots {
          partner = if i == 0 {
            none
          } else {
            patch.spots.get(if i % 2 == 1 { i + 1 } else { i - 1 })
          }

          near = all.filter(it => it != spot and it.y == spot.y and (it.x - spot.x).abs() < 64)
          expect near.size <= 1 and near.first() == partner
        }
      }
    }
  }
}
