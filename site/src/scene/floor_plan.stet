// Where each dancer's feet go in the drawing. The troupes stand side by side, facing the viewer.
import ../rules/evening { Lineup, Troupe }
import ../rules/people { Person }

const lot_width = 1000
const most_rows = 3
const most_columns = 7  // Each column is a pair wide.
const widest_column = 170
const aisle = 56
const half_pair = 28
const leader_y = 752
const front_row_y = 646
const row_depth = 104

pub data Spot { person: Person, x: Int, y: Int, is_leader: Bool }
pub data Patch { middle: Int, width: Int, spots: List<Spot> }

// A patch of the lot for each troupe, with the club's own on the left.
pub fn patches(lineup: Lineup) -> List<Patch> {
  troupes = [lineup.main] + lineup.rivals
  var columns = troupes.map(troupe => columns_for(troupe, fewest: 2))
  if columns.sum() > most_columns {
    columns = troupes.map(troupe => columns_for(troupe, fewest: 1))
  }

  aisles = aisle * lineup.rivals.size
  column_width = min(widest_column, (lot_width - 20 - aisles) / columns.sum())
  var left = (lot_width - aisles - column_width * columns.sum()) / 2
  var placed = List<Patch>()
  for i, troupe in troupes {
    width = columns[i] * column_width
    middle = left + width / 2
    placed.push(Patch { middle, width, spots: spots(troupe, middle, columns[i], column_width) })
    left += width + aisle
  }

  placed
}

fn columns_for(troupe: Troupe, fewest: Int) -> Int {
  max(fewest, Int(troupe.dancers.size).ceil_div(2 * most_rows))
}

// Each row is centered, so a short one at the back doesn't hang off to one side.
fn spots(troupe: Troupe, middle: Int, columns: Int, column_width: Int) -> List<Spot> {
  var found: List<Spot> = [Spot { person: troupe.leader, x: middle, y: leader_y, is_leader: true }]
  for i, person in troupe.dancers {
    (row, column) = (i / 2 / columns, i / 2 % columns)
    pairs_in_row = min(columns, Int(troupe.dancers.size).ceil_div(2) - row * columns)
    pair_x = middle + (2 * column + 1 - pairs_in_row) * column_width / 2
    side = if i % 2 == 1 { 1 } else if i + 1 < troupe.dancers.size { -1 } else { 0 }
    found.push(Spot {
      person,
      x: pair_x + side * half_pair,
      y: front_row_y - row * row_depth,
      is_leader: false,
    })
  }

  found
}
