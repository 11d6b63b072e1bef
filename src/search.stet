// Finds the best way to pick one option at each of a series of stages, where what an option costs
// depends only on the pick before it.
//
// `sizes` has the number of options at each stage. `price(stage, from, to)` is the cost of option
// `to` after option `from` of the stage before, or none if it can't follow that. At the first
// stage, `from` is 0.

// `picks` has an option for each stage that the path gets through.
data Path { picks: List<Size>, cost: Int }

// Returns the picks that get through the most stages. Of those it takes the cheapest, and then the
// one with the lower option at the earliest stage where two differ.
pub fn best_picks(sizes: [Size], price: pure fn(Size, Size, Size) -> Int?) -> List<Size> {
  // This works back from the end, with the best way to go on from each option of one stage.
  var onward = List.filled(starts(sizes, sizes.size), Path { picks: [], cost: 0 })
  for stage in reverse 0..sizes.size {
    onward = List.filled_by(starts(sizes, stage), from => best_from(stage, from, onward, price))
  }

  onward[0].picks
}

// Returns the number of options that the stage can be entered from.
fn starts(sizes: [Size], stage: Size) -> Size {
  if stage == 0 { 1 } else { sizes[stage - 1] }
}

// `onward` has the best way to go on from each of this stage's options.
fn best_from(
  stage: Size,
  from: Size,
  onward: [Path],
  price: pure fn(Size, Size, Size) -> Int?,
) -> Path {
  var best: Size? = none, length = 0, cost = 0
  for to, rest in onward {
    total = (price(stage, from, to) else continue) + rest.cost
    if rest.picks.size + 1 > length or (rest.picks.size + 1 == length and total < cost) {
      (best, length, cost) = (to, rest.picks.size + 1, total)
    }
  }

  Path { picks: if best is some(pick) { [pick] + onward[pick].picks } else { [] }, cost }
}
