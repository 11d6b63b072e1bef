// Proves that staff always have a way to close a hole: in a drill that keeps the rules, leaving the
// gap or substituting a reserve can't break one. Nothing calls this code.
part of changes

// The `require` lines are what `remove` claims, and that there's room to list the spots.
pub proof fn leaving_gaps_keeps_rules(before: Drill, after: Drill, student: Student) {
  require rules.keeps_rules(before), keeps_plan(before, after)
  require after.marchers == before.marchers.filter(id => id != student)
  require every i, formation in before.formations {
    is_without(formation, after.formations[i], student, :leave_gap)
  }

  require every formation in before.formations { formation.spots() returns _ }
  require every formation in after.formations { formation.spots() returns _ }
  require every formation in before.formations {
    follows.without(formation.follows, student) returns _
  }

  claim rules.keeps_rules(after)

  prove every i, formation in before.formations {
    after.formations[i].spots() == handed(formation.spots(), student, none)
      and rules.can_be_uploaded(after.formations[i])
  } by {
    handed_lines(formation.lines, after.formations[i].lines, student, none)
  }

  prove every i, formation in before.formations {
    rules.can_be_followed(after.formations[i].follows, after.marchers)
  } by {
    prove rules.can_be_followed(formation.follows, before.marchers)
    prove after.formations[i].follows == follows.without(formation.follows, student)
    prove follows.is_clear(formation.follows)
  }

  handed_drill(before, after, student, none)
}

// The `require` lines are what `substitute` claims, and that there's room to list the spots.
pub proof fn substituting_keeps_rules(before: Drill, after: Drill, substitution: Substitution) {
  spec student = substitution.student
  spec reserve = substitution.reserve

  require rules.keeps_rules(before), keeps_plan(before, after), not before.marchers.has(reserve)
  require after.marchers == before.marchers.map(id => if id == student { reserve } else { id })
  require every i, formation in before.formations {
    is_substituted(formation, after.formations[i], student, reserve)
  }

  require every formation in before.formations { formation.spots() returns _ }
  require every formation in after.formations { formation.spots() returns _ }

  claim rules.keeps_rules(after)

  prove every i, formation in before.formations {
    after.formations[i].spots() == handed(formation.spots(), student, reserve)
      and rules.can_be_uploaded(after.formations[i])
  } by {
    handed_lines(formation.lines, after.formations[i].lines, student, reserve)
  }

  prove every i, formation in before.formations {
    rules.can_be_followed(after.formations[i].follows, after.marchers)
  } by {
    prove rules.can_be_followed(formation.follows, before.marchers)
  }

  handed_drill(before, after, student, reserve)
}

proof fn handed_drill(before: Drill, after: Drill, student: Student, successor: Student?) {
  require rules.keeps_rules(before), keeps_plan(before, after)
  require is_recast(before.marchers, after.marchers, student, successor)
  require every i, formation in before.formations {
    after.formations[i].spots() == handed(formation.spots(), student, successor)
      and rules.can_be_followed(after.formations[i].follows, after.marchers)
      and rules.can_be_uploaded(after.formations[i])
  }

  claim rules.keeps_rules(after)

  prove every i, formation in before.formations {
    rules.has_one_spot_each(after.formations[i].spots(), after.marchers)
      and rules.shares_no_spot(after.formations[i].spots())
  } by {
    handed_spots(formation.spots(), before.marchers, after.marchers, student, successor)
  }

  prove every i, formation in before.formations {
    rules.has_room(after.formations[i].spots(), after.min_spacing)
  } by {
    handed_room(formation.spots(), before.min_spacing, student, successor)
  }

  prove every i in 1..before.formations.size {
    rules.is_within_stride(
      after.formations[i - 1].spots(),
      after.formations[i].spots(),
      after.formations[i].counts,
      after.max_stride,
    )
  } by {
    handed_moves(
      before.formations[i - 1].spots(),
      before.formations[i].spots(),
      before.formations[i].counts,
      before.max_stride,
      student,
      successor,
    )
  }
}

spec fn is_recast(
  before: [Student],
  after: [Student],
  student: Student,
  successor: Student?,
) -> Bool {
  if successor is some(reserve) {
    not before.has(reserve) and after == before.map(id => if id == student { reserve } else { id })
  } else {
    after == before.filter(id => id != student)
  }
}

proof fn handed_spots(
  spots: [Spot],
  before: [Student],
  after: [Student],
  student: Student,
  successor: Student?,
) {
  require is_recast(before, after, student, successor)
  require rules.has_one_spot_each(spots, before), rules.shares_no_spot(spots)
  claim rules.has_one_spot_each(handed(spots, student, successor), after)
  claim rules.shares_no_spot(handed(spots, student, successor))
}

proof fn handed_room(
  spots: [Spot],
  min_spacing: drill.Spacing?,
  student: Student,
  successor: Student?,
) {
  require rules.has_room(spots, min_spacing)
  claim rules.has_room(handed(spots, student, successor), min_spacing)
}

proof fn handed_moves(
  starts: [Spot],
  ends: [Spot],
  counts: Int,
  max_stride: drill.Stride,
  student: Student,
  successor: Student?,
) {
  require rules.is_within_stride(starts, ends, counts, max_stride)
  require every spot in starts { spot.student != successor }
  require every spot in ends { spot.student != successor }
  claim rules.is_within_stride(
    handed(starts, student, successor),
    handed(ends, student, successor),
    counts,
    max_stride,
  )
}

spec fn handed(spots: [Spot], student: Student, successor: Student?) -> [Spot] {
  if successor is some(id) {
    spots.map(spot => if spot.student == student {
      Spot { student: id, at: spot.at }
    } else {
      spot
    })
  } else {
    spots.filter(spot => spot.student != student)
  }
}

proof fn handed_lines(before: [Line], after: [Line], student: Student, successor: Student?) {
  require after.size == before.size
  require every i, line in before {
    after[i].from == line.from
      and after[i].to == line.to
      and is_swapped(line, after[i], student, successor)
  }

  claim drill.spots_in(after) == handed(drill.spots_in(before), student, successor)
  claim after.sum(line => line.places.size) == before.sum(line => line.places.size)

  if before.size > 0 {
    last = before.size - 1
    handed_lines(before[..last], after[..last], student, successor)
    handed_places(before[last], after[last], student, successor, before[last].places.size)
  }
}

proof fn handed_places(
  before: Line,
  after: Line,
  student: Student,
  successor: Student?,
  count: Size,
) {
  require after.from == before.from,
    after.to == before.to,
    is_swapped(before, after, student, successor)
  require count <= before.places.size
  claim after.first_spots(count) == handed(before.first_spots(count), student, successor)

  if count > 0 { handed_places(before, after, student, successor, count - 1) }
}
