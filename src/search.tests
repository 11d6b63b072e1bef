// Compares the search with trying every series of picks.

type Options = Size where it <= 3
type Stages = List<Options> where it.size <= 4

// With so few prices, there are many ties. A 3 stands for an option that can't follow.
type Prices = [[[Options; 3]; 3]; 4]

fn price_in(prices: Prices, stage: Size, from: Size, to: Size) -> Int? {
  if prices[stage][from][to] == 3 { none } else { prices[stage][from][to] }
}

test "the search finds the longest, then cheapest, then earliest picks" (
  sizes: Stages,
  prices: Prices,
) {
  var paths: List<Path> = [Path { picks: [], cost: 0 }]
  for stage, size in sizes {
    for path in paths.filter(path => path.picks.size == stage) {
      for to in 0..size {
        cost = price_in(prices, stage, path.picks.last() else 0, to) else continue
        paths.push(Path { picks: path.picks + [to], cost: path.cost + cost })
      }
    }
  }

  expect best_picks(
    sizes.map(size => Size(size)),
    (stage, from, to) => price_in(prices, stage, from, to),
  ) == paths.min_by(path => (-path.picks.size, path.cost, path.picks[..]))?.picks
}

test "a cheap option is passed over if it leads nowhere" {
  expect best_picks([2, 1], (stage, from, to) => if stage == 1 and from == 0 { none } else { to })
    == [1, 0]
}

test "the picks stop short of a stage that has no options" {
  expect best_picks([2, 0, 2], (_, _, _) => 0) == [0]
  expect best_picks([0, 2], (_, _, _) => 0) == []
}
