// Changes who marches, across a whole drill. What these make is a draft, for `rules.approve` to
// accept or refuse.
import json { Json }
import ./drill { Drill, Formation, Line, Name, Student }
import ./follows
import ./rules { Fault, Problem, Refusal, Who }

// ## Removing a marcher

pub type Repair = leave_gap | respace
pub Repair is Json

// `except` has the formations that are repaired in another way, by name.
pub data Removal is Json { student: Student, repair: Repair, except: Map<Name, Repair> = Map() }

pub fn remove(edit draft: Drill, removal: Removal) {
  claim if succeeds {
    draft.marchers == (old draft).marchers.filter(id => id != removal.student)
  }

  claim if succeeds { keeps_plan(old draft, draft) }
  claim if succeeds {
    every i, before in (old draft).formations {
      is_without(
        before,
        draft.formations[i],
        removal.student,
        removal.except.get(before.name) else removal.repair,
      )
    }
  }

  student = removal.student
  if not draft.marchers.has(student) { fail refusal(none, :not_marching(Who { student })) }
  require_formations(draft, removal.except.keys())

  draft.formations = draft.formations.map(formation => {
    formation_without(formation, student, removal.except.get(formation.name) else removal.repair)
  })

  draft.marchers.retain(id => id != student)
}

fn formation_without(formation: Formation, student: Student, repair: Repair) -> Formation {
  claim if succeeds { is_without(formation, result, student, repair) }

  lines = formation.lines.map(line => {
    line_without(line, student, repair) else fail refusal(formation.name, :line_too_short)
  })

  Formation { ..formation, lines, follows: follows.without(formation.follows, student) }
}

// Returns none if respacing would leave one marcher to hold both endpoints.
fn line_without(line: Line, student: Student, repair: Repair) -> Line? {
  claim if result is some(after) { is_line_without(line, after, student, repair) }
  claim (result is none)
    == (repair == :respace and line.places.has(student) and others(line, student).size == 1)

  if not line.places.has(student) { return line }
  staying = line.places.filter(place => place is some(id) and id != student)
  if repair == :leave_gap or staying.is_empty() { return hand_over(line, student, none) }
  if staying.size == 1 { none } else { Line { ..line, places: staying } }
}

// ## Substituting a reserve

pub data Substitution is Json { student: Student, reserve: Student }

pub fn substitute(edit draft: Drill, substitution: Substitution, reserves: [Student]) {
  claim succeeds
    == ((old draft).marchers.has(substitution.student) and reserves.has(substitution.reserve))
  claim if succeeds { keeps_plan(old draft, draft) }
  claim if succeeds {
    every i, before in (old draft).formations {
      is_substituted(before, draft.formations[i], substitution.student, substitution.reserve)
    }
  }

  (student, reserve) = (substitution.student, substitution.reserve)
  if not draft.marchers.has(student) { fail refusal(none, :not_marching(Who { student })) }
  if not reserves.has(reserve) { fail refusal(none, :not_a_reserve(Who { student: reserve })) }

  draft.marchers = draft.marchers.map(id => if id == student { reserve } else { id })
  draft.formations = draft.formations.map(formation => Formation {
    ..formation,
    lines: formation.lines.map(line => hand_over(line, student, reserve)),
    follows: follows.renamed(formation.follows, student, reserve),
  })
}

// ## Helpers

fn hand_over(line: Line, student: Student, successor: Student?) -> Line {
  Line {
    ..line,
    places: line.places.map(place => if place == student { successor } else { place }),
  }
}

fn require_formations(draft: Drill, names: [Name]) {
  for name in names {
    if not draft.formations.any(formation => formation.name == name) {
      fail refusal(name, :no_such_formation)
    }
  }
}

fn refusal(take formation: Text?, fault: Fault) -> Refusal {
  Refusal { problems: [Problem { formation, fault }] }
}

// ## What a change may do

// The music, the stride limit and every line's endpoints are as they were.
spec fn keeps_plan(before: Drill, after: Drill) -> Bool {
  after.max_stride == before.max_stride
    and after.formations.size == before.formations.size
    and every i, formation in before.formations { keeps_shape(formation, after.formations[i]) }
}

spec fn keeps_shape(before: Formation, after: Formation) -> Bool {
  after.name == before.name
    and after.counts == before.counts
    and after.lines.size == before.lines.size
    and every i, line in before.lines {
      after.lines[i].from == line.from and after.lines[i].to == line.to
    }
}

spec fn is_without(before: Formation, after: Formation, student: Student, repair: Repair) -> Bool {
  keeps_shape(before, after)
    and after.follows == follows.without(before.follows, student)
    and every i, line in before.lines { is_line_without(line, after.lines[i], student, repair) }
}

spec fn is_line_without(before: Line, after: Line, student: Student, repair: Repair) -> Bool {
  after.from == before.from
    and after.to == before.to
    and if not before.places.has(student) {
      after.places == before.places
    } else if repair == :respace and others(before, student).size > 0 {
      after.places == others(before, student)
    } else {
      is_swapped(before, after, student, none)
    }
}

spec fn is_substituted(
  before: Formation,
  after: Formation,
  student: Student,
  reserve: Student,
) -> Bool {
  after.lines.size == before.lines.size
    and after.follows == follows.renamed(before.follows, student, reserve)
    and every i, line in before.lines { is_swapped(line, after.lines[i], student, reserve) }
}

// The line's other marchers, in order and with no gaps.
spec fn others(line: Line, student: Student) -> [Student?] {
  line.places.filter(place => place is some(id) and id != student)
}

// The student's place goes to `successor`, and every other place is as it was.
spec fn is_swapped(before: Line, after: Line, student: Student, successor: Student?) -> Bool {
  after.places.size == before.places.size and every i, place in before.places {
    after.places[i] == if place == student { successor } else { place }
  }
}
