// Changes who marches, across a whole drill. What these make is a draft, for `rules.approve` to
// accept or refuse.
part fallbacks

import json { Json }
import ./drill { Drill, Formation, Line, Spot, Student }
import ./field { Point }
import ./follows
import ./rules { Fault, Problem, Refusal, Who }

// ## Removing a marcher

pub type Repair = leave_gap | respace
pub Repair is Json

// `repairs` has one for each formation, in order.
pub fn remove(edit draft: Drill, student: Student, repairs: [Repair]) {
  require repairs.size == draft.formations.size
  claim succeeds == can_remove(old draft, student, repairs)
  claim if succeeds {
    draft.marchers == (old draft).marchers.filter(id => id != student)
  }

  claim if succeeds { keeps_plan(old draft, draft) }
  claim if succeeds {
    every i, before in (old draft).formations {
      is_without(before, draft.formations[i], student, repairs[i])
    }
  }

  require_marcher(draft, student)
  draft.formations = List.filled_by(repairs.size, i => {
    formation_without(draft.formations[i], student, repairs[i])
  })

  draft.marchers.retain(id => id != student)
}

pub fn formation_without(formation: Formation, student: Student, repair: Repair) -> Formation {
  claim succeeds == can_repair(formation, student, repair)
  claim if succeeds { is_without(formation, result, student, repair) }

  lines = formation.lines.map(line => {
    line_without(line, student, repair) else fail refusal(formation.name, :line_too_short)
  })

  Formation { ..formation, lines, follows: follows.without(formation.follows, student) }
}

// Returns none if respacing would leave one marcher to hold both endpoints.
fn line_without(line: Line, student: Student, repair: Repair) -> Line? {
  claim if result is some(after) { is_line_without(line, after, student, repair) }
  claim (result is none)
    == (repair == :respace and line.places.has(student) and others(line, student).size == 1)

  if not line.places.has(student) { return line }
  staying = line.places.filter(place => place is some(id) and id != student)
  if repair == :leave_gap or staying.is_empty() { return hand_over(line, student, none) }
  if staying.size == 1 { none } else { Line { ..line, places: staying } }
}

// ## Substituting a reserve

pub data Substitution is Json { student: Student, reserve: Student }

pub fn substitute(edit draft: Drill, substitution: Substitution, reserves: [Student]) {
  claim succeeds
    == ((old draft).marchers.has(substitution.student) and reserves.has(substitution.reserve))
  claim if succeeds {
    draft.marchers == (old draft).marchers.map(id => if id == substitution.student {
      substitution.reserve
    } else {
      id
    })
  }

  claim if succeeds { keeps_plan(old draft, draft) }
  claim if succeeds {
    every i, before in (old draft).formations {
      is_substituted(before, draft.formations[i], substitution.student, substitution.reserve)
    }
  }

  (student, reserve) = (substitution.student, substitution.reserve)
  require_marcher(draft, student)
  if not reserves.has(reserve) { fail refusal(none, :not_a_reserve(Who { student: reserve })) }

  draft.marchers = draft.marchers.map(id => if id == student { reserve } else { id })
  draft.formations = draft.formations.map(formation => Formation {
    ..formation,
    lines: formation.lines.map(line => hand_over(line, student, reserve)),
    follows: follows.renamed(formation.follows, student, reserve),
  })
}

// ## Adding a marcher

// `before` and `after` name a marcher, whose line is respaced. Filling a gap moves nobody.
pub type Placement = before(Student) | after(Student) | gap_at(Point) | only_gap
pub Placement is Json

// `placements` has one for each formation, in order.
pub fn add(edit draft: Drill, student: Student, placements: [Placement]) {
  require placements.size == draft.formations.size
  claim succeeds == can_add(old draft, student, placements)
  claim if succeeds { draft.marchers == (old draft).marchers + [student] }
  claim if succeeds { keeps_plan(old draft, draft) }
  claim if succeeds {
    every i, before in (old draft).formations {
      is_placed(before, draft.formations[i], student, placements[i])
    }
  }

  require_newcomer(draft, student)
  draft.formations = List.filled_by(placements.size, i => {
    formation_with(draft.formations[i], student, placements[i])
  })

  draft.marchers.push(student)
}

pub fn formation_with(formation: Formation, student: Student, placement: Placement) -> Formation {
  claim succeeds == has_place(formation, placement)
  claim if succeeds { keeps_shape(formation, result) }
  claim if succeeds { is_placed(formation, result, student, placement) }

  (index, line) = match placement {
    :before(neighbor) => insert_beside(formation, student, neighbor, 0)
    :after(neighbor) => insert_beside(formation, student, neighbor, 1)
    :gap_at(point) => fill_gap(formation, student, point)
    :only_gap => fill_gap(formation, student, none)
  }

  var changed = copy formation
  changed.follows = follows.with_newcomer(formation.follows, line.marchers(), student)
  changed.lines[index] = line
  changed
}

// Returns the index of the neighbor's line, and that line respaced with the student in it.
fn insert_beside(
  formation: Formation,
  student: Student,
  neighbor: Student,
  offset: Size,
) -> (Size, Line) {
  require offset <= 1
  claim succeeds == formation.lines.any(line => line.places.has(neighbor))
  claim if succeeds {
    result.0 < formation.lines.size
      and is_inserted(formation.lines[result.0], result.1, student, neighbor, offset)
  }

  index = formation.lines.find_where(line => line.places.has(neighbor))
    else fail refusal(formation.name, :not_marching(Who { student: neighbor }))
  line = formation.lines[index]
  var places = line.places.filter(place => place is not none)
  at = places.find(neighbor) else panic("the neighbor is in this line")
  places.insert(at + offset, student)
  (index, Line { ..line, places })
}

// Returns the index of the gap's line, and that line with the student in it. With no `point`, the
// formation has to have just one gap. Where gaps lie on the same point, the first is filled.
fn fill_gap(formation: Formation, student: Student, point: Point?) -> (Size, Line) {
  claim succeeds
    == if point is some(at) { has_gap_at(formation, at) } else { gap_count(formation) == 1 }
  claim if succeeds {
    result.0 < formation.lines.size
      and is_filled(formation.lines[result.0], result.1, student, point)
  }

  if point is none and formation.lines.sum(line => line.places.count(place => place is none)) > 1 {
    fail refusal(formation.name, :several_gaps)
  }

  for index, line in formation.lines {
    for place, holder in line.places {
      if holder is none and (point is none or point == line.point(place)) {
        var filled = copy line
        filled.places[place] = student
        return (index, filled)
      }
    }
  }

  fail refusal(formation.name, :no_such_gap)
}

// ## Helpers

fn hand_over(line: Line, student: Student, successor: Student?) -> Line {
  Line {
    ..line,
    places: line.places.map(place => if place == student { successor } else { place }),
  }
}

pub fn require_marcher(draft: Drill, student: Student) {
  if not draft.marchers.has(student) { fail refusal(none, :not_marching(Who { student })) }
}

pub fn require_newcomer(draft: Drill, student: Student) {
  if draft.marchers.has(student) { fail refusal(none, :already_marching(Who { student })) }
  if draft.marchers.size == drill.max_marchers { fail refusal(none, :band_is_full) }
}

pub fn refusal(take formation: Text?, fault: Fault) -> Refusal {
  Refusal { problems: [Problem { formation, fault }] }
}

// ## When a change makes a draft

spec fn can_remove(draft: Drill, student: Student, repairs: [Repair]) -> Bool {
  draft.marchers.has(student)
    and every i, formation in draft.formations { can_repair(formation, student, repairs[i]) }
}

// One marcher can't hold both of a line's endpoints.
spec fn can_repair(formation: Formation, student: Student, repair: Repair) -> Bool {
  repair == :leave_gap or every line in formation.lines {
    if line.places.has(student) { others(line, student).size != 1 }
  }
}

spec fn can_add(draft: Drill, student: Student, placements: [Placement]) -> Bool {
  not draft.marchers.has(student)
    and draft.marchers.size < 1000
    and every i, formation in draft.formations { has_place(formation, placements[i]) }
}

spec fn has_place(formation: Formation, placement: Placement) -> Bool {
  match placement {
    :before(neighbor) | :after(neighbor) => formation.lines.any(line => line.places.has(neighbor))
    :gap_at(point) => has_gap_at(formation, point)
    :only_gap => gap_count(formation) == 1
  }
}

spec fn has_gap_at(formation: Formation, point: Point) -> Bool {
  any line in formation.lines {
    any place, holder in line.places { holder is none and line.point(place) == point }
  }
}

spec fn gap_count(formation: Formation) -> Int {
  formation.lines.sum(line => line.places.count(place => place is none))
}

// ## What a change may do

// The music, the limits on stride and spacing, and every line's endpoints are as they were.
spec fn keeps_plan(before: Drill, after: Drill) -> Bool {
  after.max_stride == before.max_stride
    and after.min_spacing == before.min_spacing
    and after.formations.size == before.formations.size
    and every i, formation in before.formations { keeps_shape(formation, after.formations[i]) }
}

spec fn keeps_shape(before: Formation, after: Formation) -> Bool {
  after.name == before.name
    and after.counts == before.counts
    and after.lines.size == before.lines.size
    and every i, line in before.lines {
      after.lines[i].from == line.from and after.lines[i].to == line.to
    }
}

spec fn is_without(before: Formation, after: Formation, student: Student, repair: Repair) -> Bool {
  keeps_shape(before, after)
    and after.follows == follows.without(before.follows, student)
    and every i, line in before.lines { is_line_without(line, after.lines[i], student, repair) }
}

spec fn is_line_without(before: Line, after: Line, student: Student, repair: Repair) -> Bool {
  after.from == before.from
    and after.to == before.to
    and if not before.places.has(student) {
      after.places == before.places
    } else if repair == :respace and others(before, student).size > 0 {
      after.places == others(before, student)
    } else {
      is_swapped(before, after, student, none)
    }
}

spec fn is_substituted(
  before: Formation,
  after: Formation,
  student: Student,
  reserve: Student,
) -> Bool {
  after.lines.size == before.lines.size
    and follows.is_handed_over(before.follows, after.follows, student, reserve)
    and every i, line in before.lines { is_swapped(line, after.lines[i], student, reserve) }
}

// Just one line changes. The student is where `placement` says in it, and joins its chain.
spec fn is_placed(
  before: Formation,
  after: Formation,
  student: Student,
  placement: Placement,
) -> Bool {
  after.lines.size == before.lines.size and any i, line in after.lines {
    after.lines == before.lines.with_item_at(i, line)
      and is_placed_in(before.lines[i], line, student, placement)
      and if follows.is_clear(before.follows) and not follows.mentions(before.follows, student) {
        follows.is_joined(before.follows, after.follows, line.marchers(), student)
      }
  }
}

spec fn is_placed_in(before: Line, after: Line, student: Student, placement: Placement) -> Bool {
  match placement {
    :before(neighbor) => is_inserted(before, after, student, neighbor, 0)
    :after(neighbor) => is_inserted(before, after, student, neighbor, 1)
    :gap_at(point) => is_filled(before, after, student, point)
    :only_gap => is_filled(before, after, student, none)
  }
}

// The gaps are closed, and the student is just before the neighbor, or with an offset of 1, after.
spec fn is_inserted(
  before: Line,
  after: Line,
  student: Student,
  neighbor: Student,
  offset: Int,
) -> Bool {
  closed = before.places.filter(place => place is not none)
  after.from == before.from
    and after.to == before.to
    and 0 <= offset <= 1
    and any at, holder in closed {
      holder == neighbor
        and after.places == closed[..at + offset] + [some(student)] + closed[at + offset..]
    }
}

// The student has a gap, which is at `point` if there is one. Every other place is as it was.
spec fn is_filled(before: Line, after: Line, student: Student, point: Point?) -> Bool {
  after.from == before.from and after.to == before.to and any at, holder in before.places {
    holder is none
      and (point is none or point == before.point(at))
      and after.places == before.places.with_item_at(at, student)
  }
}

// The line's other marchers, in order and with no gaps.
spec fn others(line: Line, student: Student) -> [Student?] {
  line.places.filter(place => place is some(id) and id != student)
}

// The student's place goes to `successor`, and every other place is as it was.
spec fn is_swapped(before: Line, after: Line, student: Student, successor: Student?) -> Bool {
  after.places.size == before.places.size and every i, place in before.places {
    after.places[i] == if place == student { successor } else { place }
  }
}

// ## What follows from that

// Filling a gap moves nobody, and puts the newcomer on the very point that was asked for.
pub proof fn filling_moves_nobody(before: Line, after: Line, student: Student, point: Point?) {
  require is_filled(before, after, student, point)
  claim every spot: Spot {
    if before.holds(spot) { after.holds(spot) }
  }

  claim if point is some(at) { after.holds(Spot { student, at }) }
}
