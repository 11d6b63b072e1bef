// The rules that a drill has to keep. Each is stated once for the prover, and once as a search for
// what breaks it.
import json { Json }
import ./drill { Counts, Drill, Follow, Formation, Spacing, Spot, Stride, Student, max_places }
import ./field { Point, Steps }

// ## What the rules say

pub spec fn keeps_rules(drill: Drill) -> Bool {
  drill.marchers.all_distinct(student => student)
    and drill.formations.all_distinct(formation => formation.name)
    and every formation in drill.formations {
      can_be_formed(formation, drill.marchers, drill.min_spacing)
    }
    and every i in 1..drill.formations.size {
      is_within_stride(
        drill.formations[i - 1].spots(),
        drill.formations[i].spots(),
        drill.formations[i].counts,
        drill.max_stride,
      )
    }
}

pub spec fn can_be_formed(
  formation: Formation,
  marchers: [Student],
  min_spacing: Spacing?,
) -> Bool {
  has_one_spot_each(formation.spots(), marchers)
    and shares_no_spot(formation.spots())
    and has_room(formation.spots(), min_spacing)
    and can_be_followed(formation.follows, marchers)
    and can_be_uploaded(formation)
}

// Staff edit a drill, or go back to one, by uploading it.
pub spec fn can_be_uploaded(formation: Formation) -> Bool {
  formation.lines.sum(line => line.places.size) <= 2000
}

pub spec fn has_one_spot_each(spots: [Spot], marchers: [Student]) -> Bool {
  spots.all_distinct(spot => spot.student)
    and every spot in spots { marchers.has(spot.student) }
    and every student in marchers {
      any spot in spots { spot.student == student }
    }
}

pub spec fn shares_no_spot(spots: [Spot]) -> Bool { spots.all_distinct(spot => spot.at) }

pub spec fn has_room(spots: [Spot], min_spacing: Spacing?) -> Bool {
  spacing = min_spacing else return true
  every a in spots {
    every b in spots { is_clear_of(a, b, spacing) }
  }
}

spec fn is_clear_of(a: Spot, b: Spot, spacing: Spacing) -> Bool {
  a.student == b.student or field.squared_distance(a.at, b.at) >= spacing.units * spacing.units
}

pub spec fn can_be_followed(follows: [Follow], marchers: [Student]) -> Bool {
  follows.all_distinct(note => note.follower) and every note in follows {
    note.follower != note.leader and marchers.has(note.follower) and marchers.has(note.leader)
  }
}

pub spec fn is_within_stride(
  starts: [Spot],
  ends: [Spot],
  counts: Int,
  max_stride: Stride,
) -> Bool {
  every start in starts {
    every end in ends {
      if start.student == end.student { is_in_reach(start.at, end.at, counts, max_stride) }
    }
  }
}

spec fn is_in_reach(from: Point, to: Point, counts: Int, max_stride: Stride) -> Bool {
  reach = counts * max_stride.units
  field.squared_distance(from, to) <= reach * reach
}

// ## Checking a drill

// A drill that keeps the rules. Only one of these can be saved.
pub type Sound { pub readonly drill: Drill }
  claim keeps_rules(@drill)

// A large drill can have millions of problems, so only the first ones are reported.
const max_problems = 100

pub data Refusal { problems: List<Problem> }

// `formation` is none if the fault is in the whole drill.
pub data Problem is Json { formation: Text?, fault: Fault }

pub type Fault =
  | listed_twice(Who)
  | name_used_twice
  | no_spot(Who)
  | two_spots(Who)
  | not_marching(Who)
  | shared_spot(Point)
  | too_close(Pair)
  | two_leaders(Who)
  | bad_note(Follow)
  | too_far(Move)
  | too_many_places
  // These are faults of a change, which stop it from making a draft at all.
  | no_such_formation
  | line_too_short
  | not_a_reserve(Who)
  | already_marching(Who)
  | band_is_full
  | no_such_gap
  | several_gaps
  | no_workable_choice

pub Fault is Json { tag = :member("problem") }

pub data Who { student: Student }

// The lower id is first.
pub data Pair { students: [Student; 2] }

// A move into the problem's formation.
pub data Move { student: Student, from: Point, to: Point, steps: Steps, allowed: Steps }

pub fn approve(take drill: Drill) -> Sound {
  claim succeeds == keeps_rules(old drill)
  claim if succeeds { result.drill == old drill }

  problems = find_problems(drill)
  if not problems.is_empty() {
    fail Refusal { problems: problems.first_items(max_problems) }
  }

  Sound { drill }
}

fn find_problems(drill: Drill) -> List<Problem> {
  claim result.is_empty() == keeps_rules(drill)

  listed_twice = repeats(drill.marchers)
    .map(student => Problem { formation: none, fault: :listed_twice(Who { student }) })
  named_twice = repeats(drill.formations.map(formation => formation.name))
    .map(name => Problem { formation: name, fault: :name_used_twice })
  var problems = listed_twice + named_twice
  for i, formation in drill.formations {
    if problems.size >= max_problems { break }
    var faults = formation_faults(formation, drill.marchers, drill.min_spacing)
    if i > 0 {
      faults += long_moves(
        drill.formations[i - 1].spots(),
        formation.spots(),
        formation.counts,
        drill.max_stride,
      )
    }

    problems += faults.map(fault => Problem { formation: formation.name, fault })
  }

  problems
}

// Returns what's wrong with a formation itself, whatever comes before or after it.
pub fn formation_faults(
  formation: Formation,
  marchers: [Student],
  min_spacing: Spacing?,
) -> List<Fault> {
  claim result.is_empty() == can_be_formed(formation, marchers, min_spacing)

  spots = formation.spots()
  casting_faults(spots, marchers)
    + shared_spots(spots)
    + close_pairs(spots, min_spacing)
    + note_faults(formation.follows, marchers)
    + size_faults(formation)
}

fn casting_faults(spots: [Spot], marchers: [Student]) -> List<Fault> {
  claim result.is_empty() == has_one_spot_each(spots, marchers)

  placed = spots.map(spot => spot.student)
  repeats(placed).map(student => Fault.two_spots(Who { student }))
    + missing_from(marchers, placed).map(student => Fault.not_marching(Who { student }))
    + missing_from(placed, marchers).map(student => Fault.no_spot(Who { student }))
}

fn shared_spots(spots: [Spot]) -> List<Fault> {
  claim result.is_empty() == shares_no_spot(spots)

  repeats(spots.map(spot => spot.at)).map(point => Fault.shared_spot(point))
}

// A crowded formation can have millions of these, so the search stops when it has enough to report.
fn close_pairs(spots: [Spot], min_spacing: Spacing?) -> List<Fault> {
  claim if shares_no_spot(spots) { result.is_empty() == has_room(spots, min_spacing) }

  spacing = min_spacing else return []
  var faults = List<Fault>()
  for i, a in spots {
    invariant if faults.is_empty() and shares_no_spot(spots) {
      every done in 0..i {
        every j in done + 1..spots.size { is_clear_of(spots[done], spots[j], spacing) }
      }
    }

    for j in i + 1..spots.size {
      invariant if not faults.is_empty() { not has_room(spots, min_spacing) }
      invariant if faults.is_empty() and shares_no_spot(spots) {
        every done in 0..i {
          every k in done + 1..spots.size { is_clear_of(spots[done], spots[k], spacing) }
        } and every k in i + 1..j { is_clear_of(a, spots[k], spacing) }
      }

      b = spots[j]

      // Two on one point, or one in two places, have a fault of another kind.
      if field.is_closer(a.at, b.at, spacing) and a.at != b.at and a.student != b.student {
        students = [min(a.student, b.student), max(a.student, b.student)]
        faults.push_unique(:too_close(Pair { students }))
        if faults.size == max_problems { return faults }
      }
    }
  }

  faults
}

fn note_faults(follows: [Follow], marchers: [Student]) -> List<Fault> {
  claim result.is_empty() == can_be_followed(follows, marchers)

  marching = Set.of(marchers)
  bad_notes = follows.filter(note => {
    note.follower == note.leader or not marching.has(note.follower) or not marching.has(note.leader)
  })

  repeats(follows.map(note => note.follower)).map(student => Fault.two_leaders(Who { student }))
    + bad_notes.map(note => Fault.bad_note(note))
}

fn size_faults(formation: Formation) -> List<Fault> {
  claim result.is_empty() == can_be_uploaded(formation)

  if formation.place_count() > max_places { [:too_many_places] } else { [] }
}

pub fn long_moves(starts: [Spot], ends: [Spot], counts: Counts, max_stride: Stride) -> List<Fault> {
  claim if starts.all_distinct(spot => spot.student) {
    result.is_empty() == is_within_stride(starts, ends, counts, max_stride)
  }

  start_of = Map.of(starts, spot => (spot.student, spot.at))
  ends.filter_map(end => {
    from = try start_of.get(end.student)  // If there's none, it's the earlier formation's fault.
    long_move(end.student, from, end.at, counts, max_stride)
  })
}

fn long_move(
  student: Student,
  from: Point,
  to: Point,
  counts: Counts,
  max_stride: Stride,
) -> Fault? {
  claim (result is none) == is_in_reach(from, to, counts, max_stride)

  if can_reach(from, to, counts, max_stride) { return none }
  steps = field.distance(from, to)
  :too_far(Move { student, from, to, steps, allowed: allowed_steps(counts, max_stride) })
}

// The one test of the stride rule. Choosing tries millions of moves, so it takes no square root.
pub fn can_reach(from: Point, to: Point, counts: Counts, max_stride: Stride) -> Bool {
  claim result == is_in_reach(from, to, counts, max_stride)

  not field.is_farther(from, to, allowed_steps(counts, max_stride))
}

fn allowed_steps(counts: Counts, max_stride: Stride) -> Steps { max_stride * counts }

// Says whether one more marcher can stand at `point`, among those who have `spots`.
pub fn is_free(point: Point, spots: [Spot], min_spacing: Spacing?) -> Bool {
  claim result == every spot in spots {
    spot.at != point
      and if min_spacing is some(spacing) {
        field.squared_distance(spot.at, point) >= spacing.units * spacing.units
      }
  }

  // Only a point itself is closer than a hundredth of a step.
  spots.all(spot => not field.is_closer(spot.at, point, min_spacing else 0.01))
}

// Returns each item that's the same as an earlier one.
fn repeats<T: Key + Copy>(items: [T]) -> List<T> {
  claim result.is_empty() == items.all_distinct(item => item)

  var seen = Set<T>(), repeated = List<T>()
  for item in items {
    if not seen.add(item) { repeated.push(item) }
  }

  repeated
}

fn missing_from(present: [Student], wanted: [Student]) -> List<Student> {
  claim result.is_empty() == every student in wanted { present.has(student) }

  found = Set.of(present)
  wanted.filter(student => not found.has(student))
}
