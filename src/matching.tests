import random

// Returns the least that the rows from `row` on and the free columns can cost, by trying every way.
// It's none if there's no way.
fn least_by_trial(costs: Costs, row: Int, taken: [Int]) -> Int? {
  if row == costs.row_alone.size {
    var least = 0
    for column, cost in costs.column_alone {
      if not taken.has(column) { least += cost }
    }

    return least
  }

  var totals = List<Int>()
  if costs.row_alone[row] is some(cost) and least_by_trial(costs, row + 1, taken) is some(rest) {
    totals.push(cost + rest)
  }

  for column, paired in costs.paired[row] {
    if taken.has(column) { continue }
    if paired is some(cost) and least_by_trial(costs, row + 1, taken + [column]) is some(rest) {
      totals.push(cost + rest)
    }
  }

  totals.min()
}

fn cost_of(costs: Costs, picks: [Size?]) -> Int {
  var cost = costs.column_alone.sum()
  for row, pick in picks {
    if pick is some(column) {
      expect picks.count(other => other == pick) == 1
      cost += (costs.paired[row][column] else panic("not a pair")) - costs.column_alone[column]
    } else {
      cost += costs.row_alone[row] else panic("the row has to be paired")
    }
  }

  cost
}

// A small `spread` makes many ties.
fn random_costs(seed: u64, spread: Int) -> Costs {
  var rng = random.new(seed)
  (rows, columns) = (rng.below(6), rng.below(6))
  Costs {
    paired: List.filled_by(rows, _ => List.filled_by(columns, _ => {
      if rng.below(4) == 0 { none } else { some(rng.below(spread)) }
    })),
    row_alone: List.filled_by(rows, _ => some(rng.below(2 * spread))),
    column_alone: List.filled_by(columns, _ => rng.below(spread)),
  }
}

test "no other picks cost less" (seed: u64) {
  costs = random_costs(seed, each(2, 10, 1_000_000))
  expect cost_of(costs, cheapest(costs)) == least_by_trial(costs, 0, [])
}

test "a row that has to be paired is, whatever that costs" (seed: u64) {
  var costs = random_costs(seed, each(2, 10, 1_000_000))
  for row in 0..costs.row_alone.size by 2 { costs.row_alone[row] = none }
  if least_by_trial(costs, 0, []) is some(least) { expect cost_of(costs, cheapest(costs)) == least }
}

test "an earlier row gives way, to another column or to none" {
  paired: List<List<Int?>> = [[0, 5], [0, none]]
  expect cheapest(Costs { paired, row_alone: [9, 9], column_alone: [0, 0] }) == [1, 0]
  expect cheapest(Costs { paired, row_alone: [4, 9], column_alone: [0, 0] }) == [none, 0]
  expect cheapest(Costs { paired, row_alone: [4, 9], column_alone: [0, 2] }) == [1, 0]
}

test "the check refuses dearer picks, a column used twice, and shares that are too high" {
  costs = Costs { paired: [[0, 5], [0, none]], row_alone: [9, 9], column_alone: [0, 0] }
  (_, shares) = hungarian.solve(costs)
  expect is_floor(costs, shares) and has_no_excess(costs, shares, [1, 0])
  expect not has_no_excess(costs, shares, [0, none]) and not has_no_excess(costs, shares, [0, 0])
  expect not is_floor(costs, Shares { rows: [0, 9], columns: [0, 0] })
}
