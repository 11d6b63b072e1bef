// Chooses the repairs and places that staff leave to the service. The change is then made just as
// if they had given those outright, and its draft goes through `rules.approve` like any other.
import json { Json }
import ./changes { Addition, Placement, Removal, Repair }
import ./drill { Drill, Formation, Name, Spot, Student }
import ./field { Point }
import ./rules { Who }
import ./search

// ## Removing a marcher

pub type AskedRepair = leave_gap | respace | auto
pub AskedRepair is Json

pub data AskedRemoval is Json {
  student: Student,
  repair: AskedRepair,
  except: Map<Name, AskedRepair> = Map(),
}

// Returns the repairs that were chosen, or none if they were all given outright.
pub fn remove(edit draft: Drill, asked: AskedRemoval) -> Map<Name, Repair>? {
  changes.require_marcher(draft, asked.student)
  changes.require_formations(draft, asked.except.keys())

  options = draft.formations.map(formation => {
    repairs_for(formation, asked.student, asked.in_formation(formation.name))
  })

  has_choice = draft.formations.any(formation => asked.in_formation(formation.name) is :auto)
  repairs = if has_choice {
    best_repairs(draft, asked.student, options)
  } else {
    options.map(only => only[0])
  }

  var except = by_name(draft, repairs)
  changes.remove(edit draft, Removal { student: asked.student, repair: :leave_gap, except })
  except.retain((name, _) => asked.in_formation(name) is :auto)
  if has_choice { except } else { none }
}

fn AskedRemoval.in_formation(self, name: Name) -> AskedRepair { @except.get(name) else @repair }

// Respacing is listed first, so that it wins a tie.
fn repairs_for(formation: Formation, student: Student, asked: AskedRepair) -> List<Repair> {
  match asked {
    :leave_gap => [:leave_gap]
    :respace => [:respace]
    :auto => {
      leaves_two =
        formation.lines.any(line => line.places.has(student) and line.marchers().size > 2)
      if leaves_two { [:respace, :leave_gap] } else { [:leave_gap] }
    }
  }
}

// A repair that keeps its own formation's rules, and where it puts everyone.
data Repaired { repair: Repair, spots: List<Spot> }

// No number of formations respaced is worth one more move that makes someone travel.
const gap_cost = 1
const stirring_cost = drill.max_formations * gap_cost + 1

// Returns one of the `options` for each formation.
fn best_repairs(draft: Drill, student: Student, options: [List<Repair>]) -> List<Repair> {
  staying = draft.marchers.filter(id => id != student)
  stages = List.filled_by(draft.formations.size, i => options[i].filter_map(repair => {
    after = changes.formation_without(draft.formations[i], student, repair)
    if not rules.formation_faults(after, staying, draft.min_spacing).is_empty() { return none }
    Repaired { repair, spots: after.spots() }
  }))

  costs = stages.map(stage => {
    stage.map(option => Size(if option.repair is :leave_gap { gap_cost } else { 0 }))
  })

  tolls = workable_moves(draft, student, stages)
  picks =
    search.best_picks(costs, (i, from, to) => if i == 0 { 0 } else { tolls.get((i, from, to)) })
  require_complete(draft, picks)
  List.filled_by(picks.size, i => stages[i][picks[i]].repair)
}

// Returns the toll of each move that's within everyone's stride. Its key is the index of the
// formation that it leads to, and of the repairs at its two ends.
fn workable_moves(
  draft: Drill,
  student: Student,
  stages: [List<Repaired>],
) -> Map<(Size, Size, Size), Size> {
  var tolls = Map<(Size, Size, Size), Size>()
  for i in 1..stages.size {
    formation = draft.formations[i]
    var stood_still = standing(draft.formations[i - 1].spots(), formation.spots())
    _ = stood_still.swap_remove(student)
    for from, start in stages[i - 1] {
      for to, end in stages[i] {
        if not rules.long_moves(start.spots, end.spots, formation.counts, draft.max_stride)
            .is_empty() {
          continue
        }

        stirs_nobody = standing(start.spots, end.spots).has_all(stood_still)
        tolls[(i, from, to)] = if stirs_nobody { 0 } else { stirring_cost }
      }
    }
  }

  tolls
}

// Returns those who don't move between two formations.
fn standing(starts: [Spot], ends: [Spot]) -> Set<Student> {
  started = Set.of(starts)
  Set.of(ends.filter(spot => started.has(spot)).map(spot => spot.student))
}

// ## Adding a marcher

pub type AskedPlace =
  | before(Student)
  | after(Student)
  | gap_at(Point)
  | only_gap
  | gap_near(Student)

pub AskedPlace is Json

pub data AskedAddition is Json {
  student: Student,
  place: AskedPlace,
  except: Map<Name, AskedPlace> = Map(),
}

// Returns the places that were chosen, or none if they were all given outright.
pub fn add(edit draft: Drill, asked: AskedAddition) -> Map<Name, Placement>? {
  changes.require_newcomer(draft, asked.student)
  changes.require_formations(draft, asked.except.keys())

  wishes = draft.formations.map(formation => asked.in_formation(formation.name))
  outright = wishes.filter_map(wish => wish.outright())
  has_choice = outright.size < wishes.size
  places = if has_choice { best_places(draft, asked.student, wishes) } else { outright }

  var except = by_name(draft, places)
  changes.add(edit draft, Addition { student: asked.student, place: :only_gap, except })
  except.retain((name, _) => asked.in_formation(name) is :gap_near(_))
  if has_choice { except } else { none }
}

fn AskedAddition.in_formation(self, name: Name) -> AskedPlace { @except.get(name) else @place }

fn AskedPlace.outright(self) -> Placement? {
  match self {
    :before(neighbor) => :before(neighbor)
    :after(neighbor) => :after(neighbor)
    :gap_at(point) => :gap_at(point)
    :only_gap => :only_gap
    :gap_near(_) => none
  }
}

// Where the newcomer can stand in one formation without breaking its own rules. The other marchers
// have the same `spots` whichever is picked.
data Openings { spots: List<Spot>, options: List<Opening> }

// `cost` is in hundredths of a step.
data Opening { at: Point, cost: Size }

// Returns a place for each formation.
fn best_places(draft: Drill, student: Student, wishes: [AskedPlace]) -> List<Placement> {
  var stages = List.filled_by(wishes.size, i => match wishes[i] {
    :gap_near(named) => gaps_near(draft, draft.formations[i], named)
    else => place_given(
      draft,
      draft.formations[i],
      student,
      wishes[i].outright() else panic("it's given"),
    )
  })

  // No gap can make up for a move that a respaced line makes too long.
  for i in 1..stages.size {
    counts = draft.formations[i].counts
    if not rules.long_moves(stages[i - 1].spots, stages[i].spots, counts, draft.max_stride)
        .is_empty() {
      stages[i].options.clear()
    }
  }

  costs = stages.map(stage => stage.options.map(option => option.cost))
  picks = search.best_picks(costs, (i, from, to) => {
    if i == 0 { return 0 }
    start = try (try stages.get(i - 1)).options.get(from)
    end = try (try stages.get(i)).options.get(to)
    counts = (try draft.formations.get(i)).counts
    if rules.can_reach(start.at, end.at, counts, draft.max_stride) { 0 } else { none }
  })

  require_complete(draft, picks)
  List.filled_by(picks.size, i => wishes[i].outright() else :gap_at(stages[i].options[picks[i]].at))
}

// Of several gaps on one point, the first wins the tie, and is also the one that `gap_at` fills.
fn gaps_near(draft: Drill, formation: Formation, named: Student) -> Openings {
  spots = formation.spots()
  target = spots.first_where(spot => spot.student == named)
    else fail changes.refusal(formation.name, :not_marching(Who { student: named }))
  gaps = formation.lines.flat_map(line => line.gaps())
  if gaps.is_empty() { fail changes.refusal(formation.name, :no_such_gap) }

  options = gaps
    .filter(at => rules.is_free(at, spots, draft.min_spacing))
    .map(at => Opening { at, cost: field.distance(at, target.at).units })
  Openings { spots, options }
}

fn place_given(draft: Drill, formation: Formation, student: Student, place: Placement) -> Openings {
  after = changes.formation_with(formation, student, place)
  spots = after.spots()
  if not rules.formation_faults(after, draft.marchers + [student], draft.min_spacing).is_empty() {
    return Openings { spots, options: [] }
  }

  own = spots.first_where(spot => spot.student == student) else panic("the newcomer was placed")
  Openings { options: [Opening { at: own.at, cost: 0 }], spots }
}

// ## Helpers

// The picks go as far as any can, so no choice gets through the next formation.
fn require_complete(draft: Drill, picks: [Size]) {
  if draft.formations.get(picks.size) is some(formation) {
    fail changes.refusal(formation.name, :no_workable_choice)
  }
}

fn by_name<T: Copy>(draft: Drill, choices: [T]) -> Map<Name, T> {
  Map.of_pairs(List.filled_by(choices.size, i => (draft.formations[i].name, choices[i])))
}
