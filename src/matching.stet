// The assignment problem: pair rows with columns at the least total cost. Leaving one of them
// alone has a cost too.
import ./hungarian

// `paired[row][column]` is none if the two can't be paired, and `row_alone[row]` is none if the row
// has to be paired.
pub data Costs { paired: List<List<Int?>>, row_alone: List<Int?>, column_alone: List<Int> }
  where paired.size == row_alone.size, paired.all(row => row.size == column_alone.size)

// Each row's column, or none if it's left alone.
pub type Picks = List<Size?>

pub spec fn is_allowed(costs: Costs, picks: [Size?]) -> Bool {
  picks.size == costs.row_alone.size and every row in 0..picks.size {
    if picks[row] is some(column) {
      column < costs.column_alone.size
        and costs.paired[row][column] is not none
        and every earlier in 0..row { picks[earlier] != picks[row] }
    } else {
      costs.row_alone[row] is not none
    }
  }
}

pub spec fn total(costs: Costs, picks: [Size?]) -> Int {
  range_list(0, picks.size).sum(row => row_cost(costs, row, picks[row]))
    + sum_unpicked(costs.column_alone, picks)
}

pub spec fn row_cost(costs: Costs, row: Int, pick: Size?) -> Int {
  if pick is some(column) { costs.paired[row][column] else 0 } else { costs.row_alone[row] else 0 }
}

pub spec fn sum_unpicked(amounts: [Int], picks: [Size?]) -> Int {
  range_list(0, amounts.size).sum(column => if picks.has(column) { 0 } else { amounts[column] })
}

// The search isn't proved. It also finds shares that show its answer to be the cheapest, and those
// are checked on every call. It panics if no picks are allowed.
pub fn cheapest(costs: Costs) -> Picks {
  claim is_allowed(costs, result)
  claim every other: Picks {
    if is_allowed(costs, other) { total(costs, result) <= total(costs, other) }
  }

  (picks, shares) = hungarian.solve(costs)
  if not (is_floor(costs, shares) and has_no_excess(costs, shares, picks)) {
    panic("the solver's answer failed its check")
  }

  proof shares_add_up(costs, shares, picks)
  prove every other: Picks {
    if is_allowed(costs, other) { sum_of(shares) <= total(costs, other) }
  } by {
    shares_add_up(costs, shares, other)
  }

  picks
}

// The total cost, split among the rows and the columns. No pair costs less than its two shares, and
// nothing costs less alone than its share. What an option costs above that is its *excess*.
pub data Shares { rows: List<Int>, columns: List<Int> }

// Whether no option has a negative excess, so that no picks can cost less than all of the shares.
fn is_floor(costs: Costs, shares: Shares) -> Bool {
  claim if result { floors(costs, shares) }

  if shares.rows.size != costs.row_alone.size or shares.columns.size != costs.column_alone.size {
    return false
  }

  for row, share in shares.rows {
    if costs.row_alone[row] is some(cost) and share > cost { return false }
    for column, paired in costs.paired[row] {
      if paired is some(cost) and share + shares.columns[column] > cost { return false }
    }
  }

  for column, share in shares.columns {
    if share > costs.column_alone[column] { return false }
  }

  true
}

// Whether the picks are allowed, and cost just the shares.
fn has_no_excess(costs: Costs, shares: Shares, picks: [Size?]) -> Bool {
  proved require floors(costs, shares)
  claim if result { is_allowed(costs, picks) and meets(costs, shares, picks) }

  if picks.size != costs.row_alone.size { return false }
  for row, pick in picks {
    if pick is some(column) {
      if picks[..row].has(pick) { return false }
      if costs.paired[row][column] != shares.rows[row] + shares.columns[column] { return false }
    } else if costs.row_alone[row] != shares.rows[row] {
      return false
    }
  }

  for column, cost in costs.column_alone {
    if not picks.has(column) and cost != shares.columns[column] { return false }
  }

  true
}

// `floors` and `meets` say what the two checks above establish.
spec fn floors(costs: Costs, shares: Shares) -> Bool {
  shares.rows.size == costs.row_alone.size
    and shares.columns.size == costs.column_alone.size
    and (every row in 0..shares.rows.size {
      if costs.row_alone[row] is some(cost) { shares.rows[row] <= cost }
    })
    and (every column in 0..shares.columns.size {
      shares.columns[column] <= costs.column_alone[column]
    })
    and every row in 0..shares.rows.size {
      every column in 0..shares.columns.size {
        if costs.paired[row][column] is some(cost) {
          shares.rows[row] + shares.columns[column] <= cost
        }
      }
    }
}

spec fn meets(costs: Costs, shares: Shares, picks: [Size?]) -> Bool {
  (every row in 0..picks.size {
    row_cost(costs, row, picks[row]) == shares.rows[row] + amount_at(shares.columns, picks[row])
  })
    and every column in 0..costs.column_alone.size {
      picks.has(column) or costs.column_alone[column] == shares.columns[column]
    }
}

pub spec fn amount_at(amounts: [Int], pick: Size?) -> Int {
  if pick is some(column) { amounts[column] } else { 0 }
}

spec fn sum_of(shares: Shares) -> Int {
  range_list(0, shares.rows.size).sum(row => shares.rows[row]) + sum_unpicked(shares.columns, [])
}

// Any picks cost all of the shares, plus their excess.
proof fn shares_add_up(costs: Costs, shares: Shares, picks: [Size?]) {
  require floors(costs, shares), is_allowed(costs, picks)
  claim sum_of(shares) <= total(costs, picks)
  claim if meets(costs, shares, picks) { sum_of(shares) == total(costs, picks) }

  each_column_counts_once(shares.columns, picks)
  spec rows = range_list(0, picks.size)
  spec shared = rows.sum(row => shares.rows[row] + amount_at(shares.columns, picks[row]))
  prove shared <= rows.sum(row => row_cost(costs, row, picks[row]))
}

pub proof fn each_column_counts_once(amounts: [Int], picks: [Size?]) {
  require every row in 0..picks.size {
    if picks[row] is some(column) {
      column < amounts.size and every earlier in 0..row { picks[earlier] != picks[row] }
    }
  }

  claim range_list(0, picks.size).sum(row => amount_at(amounts, picks[row]))
      + sum_unpicked(amounts, picks)
    == sum_unpicked(amounts, [])

  if picks.last() is some(last) {
    rest = picks[..picks.size - 1]
    each_column_counts_once(amounts, rest)
    if last is some(picked) {
      sum_differs_at(
        range_list(0, amounts.size),
        picked,
        column => if picks.has(column) { 0 } else { amounts[column] },
        column => if rest.has(column) { 0 } else { amounts[column] },
      )
    }
  }
}
