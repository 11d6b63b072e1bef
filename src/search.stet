// Finds the best way to pick one option at each of a series of stages, where an option depends only
// on the pick before it.
//
// `costs` has the cost of each option at each stage. `toll(stage, from, to)` is what more it costs
// to pick `to` after option `from` of the stage before, or none if it can't follow that. At the
// first stage, `from` is 0.

// `picks` has an option for each stage that the path gets through.
data Path { picks: List<Size>, cost: Int }

// A path that begins with option `pick`, and gets through `length` stages.
data Lead { pick: Size, length: Size, cost: Int }

// The lower is the better.
fn Lead.rank(self) -> (Int, Int, Int) { (-@length, @cost, @pick) }

// Returns the picks that get through the most stages. Of those it takes the cheapest, and then the
// one with the lower option at the earliest stage where two differ.
pub fn best_picks(costs: [List<Size>], toll: pure fn(Size, Size, Size) -> Size?) -> List<Size> {
  // This works back from the end, with the best way to go on from each option of one stage.
  var onward = List.filled(starts(costs, costs.size), Path { picks: [], cost: 0 })
  for stage in reverse 0..costs.size {
    leads = ranked(costs[stage], onward)
    onward = List.filled_by(starts(costs, stage), from => {
      lead = best_lead(leads, stage, from, toll) else return Path { picks: [], cost: 0 }
      Path { picks: [lead.pick] + onward[lead.pick].picks, cost: lead.cost }
    })
  }

  onward[0].picks
}

// Returns the number of options that the stage can be entered from.
fn starts(costs: [List<Size>], stage: Size) -> Size {
  if stage == 0 { 1 } else { costs[stage - 1].size }
}

// Returns a stage's options, with the best first, if there were no toll to enter them.
fn ranked(costs: [Size], onward: [Path]) -> List<Lead> {
  List
    .filled_by(costs.size, pick => {
      Lead { pick, length: onward[pick].picks.size + 1, cost: costs[pick] + onward[pick].cost }
    })
    .sorted_by(lead => lead.rank())
}

// Returns the best of the ranked `leads` that can follow option `from`, with its toll added.
fn best_lead(
  leads: [Lead],
  stage: Size,
  from: Size,
  toll: pure fn(Size, Size, Size) -> Size?,
) -> Lead? {
  var best: Lead? = none
  for lead in leads {
    // A toll can only make the rest worse.
    if best is some(found) and found.rank() < lead.rank() { break }
    tolled = Lead { ..lead, cost: lead.cost + (toll(stage, from, lead.pick) else continue) }
    if best is some(found) and found.rank() < tolled.rank() { continue }
    best = tolled
  }

  best
}
