// Finds the best way to pick one option at each of a series of stages, where an option depends only
// on the pick before it.
//
// `costs` has the cost of each option at each stage. `toll(stage, from, to)` is what more it costs
// to pick `to` after option `from` of the stage before, or none if it can't follow that. At the
// first stage, `from` is 0. The proof needs `toll` to answer for any arguments, so it's none for an
// option that doesn't exist.

// `picks` has an option for each stage that the path gets through.
data Path { picks: List<Size>, cost: Int }

// A path that begins with option `pick`, and gets through `length` stages.
data Lead { pick: Size, length: Size, cost: Int }

// The lower is the better.
fn Lead.rank(self) -> (Int, Int, Int) { (-@length, @cost, @pick) }

// Returns the picks that get through the most stages. Of those it takes the cheapest, and then the
// one with the lower option at the earliest stage where two differ.
pub fn best_picks(costs: [List<Size>], toll: pure fn(Size, Size, Size) -> Size?) -> List<Size> {
  claim cost_of(costs, toll, 0, 0, result) is not none
  claim every other: List<Size> { is_no_worse(costs, toll, 0, 0, result, other) }

  // This works back from the end, with the best way to go on from each option of one stage.
  var onward = List.filled(starts(costs, costs.size), Path { picks: [], cost: 0 })
  for stage in reverse 0..costs.size {
    invariant onward.size == starts(costs, stage)
    invariant every from, path in onward { is_best(costs, toll, stage, from, path) }

    leads = ranked(costs[stage], onward)
    onward = List.filled_by(starts(costs, stage), from => {
      best_from(costs, toll, stage, from, leads, onward)
    })
  }

  onward[0].picks
}

// Returns the number of options that the stage can be entered from.
fn starts(costs: [List<Size>], stage: Size) -> Size {
  if stage == 0 { 1 } else { costs[stage - 1].size }
}

// Returns a stage's options, with the best first, if there were no toll to enter them.
fn ranked(costs: [Size], onward: [Path]) -> List<Lead> {
  require onward.size == costs.size
  claim are_leads(result, costs, onward) and is_ranked(result)

  List
    .filled_by(costs.size, pick => {
      Lead { pick, length: onward[pick].picks.size + 1, cost: costs[pick] + onward[pick].cost }
    })
    .sorted_by(lead => lead.rank())
}

// `onward` has the best way to go on from each of this stage's options.
fn best_from(
  costs: [List<Size>],
  toll: pure fn(Size, Size, Size) -> Size?,
  stage: Size,
  from: Size,
  leads: [Lead],
  onward: [Path],
) -> Path {
  proved require stage < costs.size and are_leads(leads, costs[stage], onward) and is_ranked(leads)
  proved require every pick, path in onward { is_best(costs, toll, stage + 1, pick, path) }
  claim is_best(costs, toll, stage, from, result)

  best = best_lead(leads, stage, from, toll)
  path = if best is some(lead) {
    Path { picks: [lead.pick] + onward[lead.pick].picks, cost: lead.cost }
  } else {
    Path { picks: [], cost: 0 }
  }

  prove if best is some(lead) { path.picks[1..] == onward[lead.pick].picks }
  prove cost_of(costs, toll, stage, from, path.picks) == path.cost
  prove every other: List<Size> { is_no_worse(costs, toll, stage, from, path.picks, other) } by {
    if other.size > 0 and cost_of(costs, toll, stage, from, other) is not none {
      prove is_no_worse(costs, toll, stage + 1, other[0], onward[other[0]].picks, other[1..])
      if leads.first_where(lead => lead.pick == other[0]) is some(rival)
          and toll(stage, from, other[0]) is some(paid)
          and best is some(lead) {
        stays_ahead(costs, toll, stage, from, lead, path, rival, onward[other[0]], other)
      }
    }
  }

  path
}

// Returns the best of the ranked `leads` that can follow option `from`, with its toll added.
fn best_lead(
  leads: [Lead],
  stage: Size,
  from: Size,
  toll: pure fn(Size, Size, Size) -> Size?,
) -> Lead? {
  proved require is_ranked(leads)
  claim is_best_lead(result, leads, stage, from, toll)

  var best: Lead? = none
  for done, lead in leads {
    // It's the best of those that have been tried.
    invariant is_best_lead(best, leads[..done], stage, from, toll)

    // A toll can only make the rest worse.
    if best is some(found) and found.rank() < lead.rank() { break }
    tolled = Lead { ..lead, cost: lead.cost + (toll(stage, from, lead.pick) else continue) }
    if best is some(found) and found.rank() < tolled.rank() { continue }
    best = tolled
  }

  best
}

// ## What the best picks are

// The cost of making `picks` from `stage` on, after option `from`. It's none if they can't be made.
pub spec fn cost_of(
  costs: [List<Size>],
  toll: pure fn(Size, Size, Size) -> Size?,
  stage: Int,
  from: Size,
  picks: [Size],
) -> Int? {
  decreases picks.size

  if picks.size == 0 { return 0 }
  if not (0 <= stage < costs.size and picks[0] < costs[stage].size) { return none }
  paid = toll(stage, from, picks[0]) else return none
  rest = cost_of(costs, toll, stage + 1, picks[0], picks[1..]) else return none
  costs[stage][picks[0]] + paid + rest
}

// If `other` can be made too, it's shorter, or costs more, or isn't the lower where they first
// differ.
pub spec fn is_no_worse(
  costs: [List<Size>],
  toll: pure fn(Size, Size, Size) -> Size?,
  stage: Int,
  from: Size,
  picks: [Size],
  other: [Size],
) -> Bool {
  theirs = cost_of(costs, toll, stage, from, other) else return true
  ours = cost_of(costs, toll, stage, from, picks) else return false
  if picks.size != other.size { return picks.size > other.size }
  if ours != theirs { ours < theirs } else { is_no_later(picks, other) }
}

spec fn is_no_later(picks: [Size], other: [Size]) -> Bool {
  decreases picks.size

  if picks.size == 0 or other.size == 0 { return true }
  if picks[0] != other[0] { picks[0] < other[0] } else { is_no_later(picks[1..], other[1..]) }
}

spec fn is_best(
  costs: [List<Size>],
  toll: pure fn(Size, Size, Size) -> Size?,
  stage: Int,
  from: Size,
  path: Path,
) -> Bool {
  cost_of(costs, toll, stage, from, path.picks) == path.cost
    and every other: List<Size> { is_no_worse(costs, toll, stage, from, path.picks, other) }
}

spec fn are_leads(leads: [Lead], costs: [Size], onward: [Path]) -> Bool {
  onward.size == costs.size
    and every lead in leads {
      lead.pick < costs.size
        and lead.length == onward[lead.pick].picks.size + 1
        and lead.cost == costs[lead.pick] + onward[lead.pick].cost
    }
    and every pick in 0..costs.size {
      any lead in leads { lead.pick == pick }
    }
}

spec fn is_ranked(leads: [Lead]) -> Bool {
  every i in 0..leads.size {
    every j in i..leads.size { is_ahead(leads[i], leads[j], 0) }
  }
}

// `lead` ranks no worse than `other` does once that has `paid` a toll.
spec fn is_ahead(lead: Lead, other: Lead, paid: Int) -> Bool {
  if lead.length != other.length { return lead.length > other.length }
  if lead.cost != other.cost + paid {
    lead.cost < other.cost + paid
  } else {
    lead.pick <= other.pick
  }
}

spec fn is_best_lead(
  best: Lead?,
  leads: [Lead],
  stage: Size,
  from: Size,
  toll: pure fn(Size, Size, Size) -> Size?,
) -> Bool {
  found = best else return every lead in leads { toll(stage, from, lead.pick) is none }
  every lead in leads {
    if toll(stage, from, lead.pick) is some(paid) { is_ahead(found, lead, paid) }
  }
    and any lead in leads {
      lead.pick == found.pick
        and lead.length == found.length
        and toll(stage, from, lead.pick) is some(paid)
        and found.cost == lead.cost + paid
    }
}

// `path` begins with `lead`. `other` begins with `rival`, and goes on no better than `rest` does.
proof fn stays_ahead(
  costs: [List<Size>],
  toll: pure fn(Size, Size, Size) -> Size?,
  stage: Size,
  from: Size,
  lead: Lead,
  path: Path,
  rival: Lead,
  rest: Path,
  other: [Size],
) {
  require stage < costs.size, rival.pick < costs[stage].size
  require other.size > 0, other[0] == rival.pick
  require path.picks.size == lead.length, lead.length > 0, path.picks[0] == lead.pick
  require cost_of(costs, toll, stage, from, path.picks) == lead.cost
  require cost_of(costs, toll, stage + 1, rival.pick, rest.picks) == rest.cost
  require is_no_worse(costs, toll, stage + 1, rival.pick, rest.picks, other[1..])
  require rival.length == rest.picks.size + 1, rival.cost == costs[stage][rival.pick] + rest.cost
  require toll(stage, from, rival.pick) is some(paid) and is_ahead(lead, rival, paid)
  require lead.pick != rival.pick or path.picks[1..] == rest.picks
  claim is_no_worse(costs, toll, stage, from, path.picks, other)
}
