// Matches rows with columns, one to one, so that the matches are worth the most in all. This is the
// Hungarian method. `graph.min_cost_assignment` would do, but its costs only have 32 bits, and it
// doesn't give the prices by which an answer can be checked.
//
// Think of rows as buyers. Each column has a price, and a row gains what its column is worth to it,
// less that price. Rows arrive one at a time, and prices rise just enough that no row would gain
// more from another column, or from having none. A column that nobody holds costs nothing.

// `columns` has each row's match, and `prices` has each column's final price.
pub data Matching { columns: List<Int?>, prices: List<Int> }

// A row is only matched with a column that's worth more than 0 to it.
pub fn best_matching(rows: Size, columns: Size, worth: fn(Int, Int) -> Int) -> Matching {
  var market = Market {
    holders: List.filled(columns + rows, none),
    prices: List.filled(columns + rows, 0),
  }

  for row in 0..rows {
    // Going without is a column too, of which each row has its own, after the real ones.
    var choices: List<Choice> = [Choice { column: columns + row, worth: 0 }]
    for column in 0..columns {
      choice = Choice { column, worth: worth(row, column) }
      if choice.worth > 0 { choices.push(choice) }
    }

    market.admit(choices)
  }

  Matching {
    columns: market.buyers.map(it => if it.column < columns { some(it.column) } else { none }),
    prices: market.prices[..columns],
  }
}

const unreached = Int.max_value()

data Choice { column: Int, worth: Int }

// A row that has arrived, with the column that it holds and what it gains from that.
data Buyer { choices: List<Choice>, column: Int, gain: Int }

// `holders` and `prices` have an item for each column.
data Market { buyers: List<Buyer> = [], holders: List<Int?>, prices: List<Int> }

// The new row takes a column, whose holder takes another, and so on until one is free. Of all such
// chains, Dijkstra's search finds the one that loses the least.
fn Market.admit(edit self, take choices: List<Choice>) {
  newcomer = @buyers.size
  @buyers.push(Buyer { choices, column: choices[0].column, gain: 0 })

  // For each column, the least that's lost by a chain that ends there, and that chain's last row.
  var losses = List.filled(@prices.size, unreached), takers = List.filled(@prices.size, newcomer)
  var frontier = List<Int>(), contested = List<(Int, Int)>()
  var row = newcomer, column = 0, loss = 0
  loop {
    given_up = loss + @buyers[row].gain
    for choice in @buyers[row].choices {
      further = given_up - (choice.worth - @prices[choice.column])
      if further >= losses[choice.column] { continue }
      if losses[choice.column] == unreached { frontier.push(choice.column) }
      (losses[choice.column], takers[choice.column]) = (further, row)
    }

    var least = 0
    for at, it in frontier {
      if losses[it] < losses[frontier[least]] { least = at }
    }

    column = frontier.swap_remove(least)
    loss = losses[column]
    row = @holders[column] else break
    contested.push((row, column))
  }

  // These prices make each move in the best chain as good for its row as staying would be.
  @buyers[newcomer].gain = -loss
  for (holder, held) in contested {
    @prices[held] += loss - losses[held]
    @buyers[holder].gain -= loss - losses[held]
  }

  // Each row in the chain moves on, starting with the one that takes the free column.
  loop {
    row = takers[column]
    @holders[column] = row
    column = replace(edit @buyers[row].column, column)
    if row == newcomer { break }
  }
}
