// The Hungarian method. matching.stet states the problem, and checks each answer.
import ./matching { Costs, Picks, Shares }

// This takes up to rows * rows * columns steps.
pub fn solve(costs: Costs) -> (Picks, Shares) {
  var solver = Solver {
    picks: List.filled(costs.row_alone.size, none),
    owners: List.filled(costs.column_alone.size, none),
    shares: Shares { rows: List.filled(costs.row_alone.size, 0), columns: costs.column_alone },
  }

  for row in 0..costs.row_alone.size { solver.add_row(costs, row) }

  (solver.picks, solver.shares)
}

// The cheapest picks for the rows that have been added, none of which has any excess.
data Solver { picks: Picks, owners: List<Size?>, shares: Shares }

// The cheapest way to make room for a new row. It takes a column, whose owner takes another, and so
// on, until `last_row` takes `last_pick`, which is a free column or none.
data Detour {
  excess: Int,
  last_row: Size,
  last_pick: Size?,
  taker: List<Size>,             // The row that would take each column
  contested: List<(Size, Int)>,  // Owned columns, with the excess of reaching each, if that's less
}

fn Solver.add_row(edit self, costs: Costs, new_row: Size) {
  detour = @find_detour(costs, new_row)

  @shares.rows[new_row] = detour.excess
  for (column, excess) in detour.contested {
    owner = @owners[column] else panic("a contested column has an owner")
    @shares.rows[owner] += detour.excess - excess
    @shares.columns[column] -= detour.excess - excess
  }

  var row = detour.last_row, pick = detour.last_pick
  loop {
    if pick is some(column) { @owners[column] = row }
    vacated = replace(edit @picks[row], pick) else return  // Only the new row had no column.
    (row, pick) = (detour.taker[vacated], vacated)
  }
}

const unreached = Int.max_value()

// This is Dijkstra's search, by excess.
fn Solver.find_detour(self, costs: Costs, new_row: Size) -> Detour {
  count = costs.column_alone.size
  var best = Detour {
    excess: unreached,
    last_row: new_row,
    last_pick: none,
    taker: List.filled(count, new_row),
    contested: [],
  }

  var excess_to = List.filled(count, unreached), is_settled = List.filled(count, false)
  var row = new_row, excess = 0
  loop {
    base = excess - @shares.rows[row]
    if costs.row_alone[row] is some(cost) and base + cost < best.excess {
      (best.excess, best.last_row, best.last_pick) = (base + cost, row, none)
    }

    var nearest = 0, least = unreached
    for column, paired in costs.paired[row] {
      if is_settled[column] { continue }
      if paired is some(cost) and base + cost - @shares.columns[column] < excess_to[column] {
        excess_to[column] = base + cost - @shares.columns[column]
        best.taker[column] = row
      }

      // On a tie, a free column ends the search sooner.
      if excess_to[column] < least
          or (excess_to[column] == least
            and @owners[column] is none
            and @owners[nearest] is not none) {
        (nearest, least) = (column, excess_to[column])
      }
    }

    if least > best.excess { return best }
    if least == unreached { panic("there's no column for a row that has to be paired") }
    owner = @owners[nearest] else {
      (best.excess, best.last_row, best.last_pick) = (least, best.taker[nearest], nearest)
      return best
    }

    is_settled[nearest] = true
    best.contested.push((nearest, least))
    (row, excess) = (owner, least)
  }
}
