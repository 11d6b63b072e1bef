// Compares the search with trying every series of picks.

type Small = Size where it <= 3
type Options = List<Small> where it.size <= 3
type Stages = List<Options> where it.size <= 4

// With so few amounts, there are many ties. A 3 stands for an option that can't follow.
type Tolls = [[[Small; 3]; 3]; 4]

fn toll_in(tolls: Tolls, stage: Size, from: Size, to: Size) -> Size? {
  if tolls[stage][from][to] == 3 { none } else { tolls[stage][from][to] }
}

test "the search finds the longest, then cheapest, then earliest picks" (
  stages: Stages,
  tolls: Tolls,
) {
  var paths: List<Path> = [Path { picks: [], cost: 0 }]
  for stage, options in stages {
    for path in paths.filter(path => path.picks.size == stage) {
      for to, own in options {
        toll = toll_in(tolls, stage, path.picks.last() else 0, to) else continue
        paths.push(Path { picks: path.picks + [to], cost: path.cost + own + toll })
      }
    }
  }

  costs = stages.map(options => options.map(own => Size(own)))
  expect best_picks(costs, (stage, from, to) => toll_in(tolls, stage, from, to))
    == paths.min_by(path => (-path.picks.size, path.cost, path.picks[..]))?.picks
}

test "a cheap option is passed over if it leads nowhere" {
  expect best_picks([[0, 1], [0]], (stage, from, _) => if stage == 1 and from == 0 {
    none
  } else {
    0
  }) == [1, 0]
}

test "the picks stop short of a stage that has no options" {
  expect best_picks([[0, 0], [], [0, 0]], (_, _, _) => 0) == [0]
  expect best_picks([[], [0, 0]], (_, _, _) => 0) == []
}
