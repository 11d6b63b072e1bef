// Chooses the repairs and places that staff leave to the service. The change is then made just as
// if they had given those outright, and its draft goes through `rules.approve` like any other.
import json { Json }
import ./changes { Placement, Repair }
import ./drill { Drill, Formation, Name, Spot, Student }
import ./field { Point }
import ./rules { Who }
import ./search

// ## What staff ask for

// What's asked for in one formation. It's either given outright, or left to the service with an
// `Aim` to choose by.
type Wish<T, Aim> = given(T) | open(Aim)

// Returns what's asked for in each formation, which is `usual` unless `except` has its name.
fn in_each_formation<T: Copy + Equal>(draft: Drill, usual: T, except: Map<Name, T>) -> List<T> {
  claim succeeds == has_formations(draft, except.keys())
  claim if succeeds {
    result.size == draft.formations.size and every i, formation in draft.formations {
      result[i] == (except.get(formation.name) else usual)
    }
  }

  for name in except.keys() {
    if not draft.formations.any(formation => formation.name == name) {
      fail changes.refusal(name, :no_such_formation)
    }
  }

  draft.formations.map(formation => except.get(formation.name) else usual)
}

spec fn has_formations(draft: Drill, names: [Name]) -> Bool {
  every name in names {
    any formation in draft.formations { formation.name == name }
  }
}

// Returns none if any formation is left to the service.
fn all_given<T: Copy, Aim>(wishes: [Wish<T, Aim>]) -> List<T>? {
  given = wishes.filter_map(wish => if wish is :given(choice) { choice } else { none })
  if given.size == wishes.size { given } else { none }
}

// Returns the choices of the formations that were left to the service, or none if none was.
fn chosen<T: Copy, Aim>(draft: Drill, wishes: [Wish<T, Aim>], choices: [T]) -> Map<Name, T>? {
  var by_name = Map<Name, T>()
  for i, wish in wishes {
    if wish is :open(_) { by_name[draft.formations[i].name] = choices[i] }
  }

  if by_name.is_empty() { none } else { by_name }
}

// ## Removing a marcher

pub type AskedRepair = leave_gap | respace | auto
pub AskedRepair is Json

// `except` has the formations that are repaired in another way, by name.
pub data AskedRemoval is Json {
  student: Student,
  repair: AskedRepair,
  except: Map<Name, AskedRepair> = Map(),
}

// Returns the repairs that were chosen, or none if they were all given outright.
pub fn remove(edit draft: Drill, asked: AskedRemoval) -> Map<Name, Repair>? {
  changes.require_marcher(draft, asked.student)
  wishes = in_each_formation(draft, asked.repair, asked.except).map(repair => repair.wish())
  repairs = all_given(wishes) else best_repairs(draft, asked.student, wishes)
  changes.remove(edit draft, asked.student, repairs)
  chosen(draft, wishes, repairs)
}

type RepairWish = Wish<Repair, ()>

fn AskedRepair.wish(self) -> RepairWish {
  match self {
    :leave_gap => :given(:leave_gap)
    :respace => :given(:respace)
    :auto => :open(())
  }
}

// Respacing is listed first, so that it wins a tie.
fn repairs_for(formation: Formation, student: Student, wish: RepairWish) -> List<Repair> {
  match wish {
    :given(repair) => [repair]
    :open(_) => {
      leaves_two =
        formation.lines.any(line => line.places.has(student) and line.marchers().size > 2)
      if leaves_two { [:respace, :leave_gap] } else { [:leave_gap] }
    }
  }
}

// A repair that keeps its own formation's rules, and where it puts everyone.
data Repaired { repair: Repair, spots: List<Spot> }

// No number of formations respaced is worth one more move that makes someone travel.
const gap_cost = 1
const stirring_cost = drill.max_formations * gap_cost + 1

// Returns a repair for each formation.
fn best_repairs(draft: Drill, student: Student, wishes: [RepairWish]) -> List<Repair> {
  staying = draft.marchers.filter(id => id != student)
  stages = List.filled_by(wishes.size, i => {
    repairs_for(draft.formations[i], student, wishes[i]).filter_map(repair => {
      after = changes.formation_without(draft.formations[i], student, repair)
      if not rules.formation_faults(after, staying, draft.min_spacing).is_empty() { return none }
      Repaired { repair, spots: after.spots() }
    })
  })

  costs = stages.map(stage => {
    stage.map(option => Size(if option.repair is :leave_gap { gap_cost } else { 0 }))
  })

  tolls = workable_moves(draft, student, stages)
  picks =
    search.best_picks(costs, (i, from, to) => if i == 0 { 0 } else { tolls.get((i, from, to)) })
  require_complete(draft, picks)
  List.filled_by(picks.size, i => stages[i][picks[i]].repair)
}

// Returns the toll of each move that's within everyone's stride. Its key is the index of the
// formation that it leads to, and of the repairs at its two ends.
fn workable_moves(
  draft: Drill,
  student: Student,
  stages: [List<Repaired>],
) -> Map<(Size, Size, Size), Size> {
  var tolls = Map<(Size, Size, Size), Size>()
  for i in 1..stages.size {
    formation = draft.formations[i]
    var stood_still = standing(draft.formations[i - 1].spots(), formation.spots())
    _ = stood_still.swap_remove(student)
    for from, start in stages[i - 1] {
      for to, end in stages[i] {
        if not rules.long_moves(start.spots, end.spots, formation.counts, draft.max_stride)
            .is_empty() {
          continue
        }

        stirs_nobody = standing(start.spots, end.spots).has_all(stood_still)
        tolls[(i, from, to)] = if stirs_nobody { 0 } else { stirring_cost }
      }
    }
  }

  tolls
}

// Returns those who don't move between two formations.
fn standing(starts: [Spot], ends: [Spot]) -> Set<Student> {
  started = Set.of(starts)
  Set.of(ends.filter(spot => started.has(spot)).map(spot => spot.student))
}

// ## Adding a marcher

pub type AskedPlace =
  | before(Student)
  | after(Student)
  | gap_at(Point)
  | only_gap
  | gap_near(Student)

pub AskedPlace is Json

// `except` has the formations in which the student goes somewhere else, by name.
pub data AskedAddition is Json {
  student: Student,
  place: AskedPlace,
  except: Map<Name, AskedPlace> = Map(),
}

// Returns the places that were chosen, or none if they were all given outright.
pub fn add(edit draft: Drill, asked: AskedAddition) -> Map<Name, Placement>? {
  changes.require_newcomer(draft, asked.student)
  wishes = in_each_formation(draft, asked.place, asked.except).map(place => place.wish())
  places = all_given(wishes) else best_places(draft, asked.student, wishes)
  changes.add(edit draft, asked.student, places)
  chosen(draft, wishes, places)
}

// The aim is the marcher to be near.
type PlaceWish = Wish<Placement, Student>

fn AskedPlace.wish(self) -> PlaceWish {
  match self {
    :before(neighbor) => :given(:before(neighbor))
    :after(neighbor) => :given(:after(neighbor))
    :gap_at(point) => :given(:gap_at(point))
    :only_gap => :given(:only_gap)
    :gap_near(named) => :open(named)
  }
}

// Where the newcomer can stand in one formation without breaking its own rules. The other marchers
// have the same `spots` whichever is picked.
data Openings { spots: List<Spot>, options: List<Opening> }

// `cost` is in hundredths of a step.
data Opening { at: Point, cost: Size }

// Returns a place for each formation.
fn best_places(draft: Drill, student: Student, wishes: [PlaceWish]) -> List<Placement> {
  var stages = List.filled_by(wishes.size, i => match wishes[i] {
    :given(place) => place_given(draft, draft.formations[i], student, place)
    :open(named) => gaps_near(draft, draft.formations[i], named)
  })

  // No gap can make up for a move that a respaced line makes too long.
  for i in 1..stages.size {
    counts = draft.formations[i].counts
    if not rules.long_moves(stages[i - 1].spots, stages[i].spots, counts, draft.max_stride)
        .is_empty() {
      stages[i].options.clear()
    }
  }

  costs = stages.map(stage => stage.options.map(option => option.cost))
  picks = search.best_picks(costs, (i, from, to) => {
    if i == 0 { return 0 }
    start = try (try stages.get(i - 1)).options.get(from)
    end = try (try stages.get(i)).options.get(to)
    counts = (try draft.formations.get(i)).counts
    if rules.can_reach(start.at, end.at, counts, draft.max_stride) { 0 } else { none }
  })

  require_complete(draft, picks)
  List.filled_by(picks.size, i => match wishes[i] {
    :given(place) => place
    :open(_) => :gap_at(stages[i].options[picks[i]].at)
  })
}

// Of several gaps on one point, the first wins the tie, and is also the one that `gap_at` fills.
fn gaps_near(draft: Drill, formation: Formation, named: Student) -> Openings {
  spots = formation.spots()
  target = spots.first_where(spot => spot.student == named)
    else fail changes.refusal(formation.name, :not_marching(Who { student: named }))
  gaps = formation.lines.flat_map(line => line.gaps())
  if gaps.is_empty() { fail changes.refusal(formation.name, :no_such_gap) }

  options = gaps
    .filter(at => rules.is_free(at, spots, draft.min_spacing))
    .map(at => Opening { at, cost: field.distance(at, target.at).units })
  Openings { spots, options }
}

fn place_given(draft: Drill, formation: Formation, student: Student, place: Placement) -> Openings {
  after = changes.formation_with(formation, student, place)
  spots = after.spots()
  if not rules.formation_faults(after, draft.marchers + [student], draft.min_spacing).is_empty() {
    return Openings { spots, options: [] }
  }

  own = spots.first_where(spot => spot.student == student) else panic("the newcomer was placed")
  Openings { options: [Opening { at: own.at, cost: 0 }], spots }
}

// ## Helpers

// The picks go as far as any can, so no choice gets through the next formation.
fn require_complete(draft: Drill, picks: [Size]) {
  if draft.formations.get(picks.size) is some(formation) {
    fail changes.refusal(formation.name, :no_workable_choice)
  }
}
