// A student's sheet lists their positions, and marks how those differ from an earlier sheet's.
import json { Json }
import ./drill { Counts, Follow, Formation, Name, Spot, Student }
import ./field { Point, Steps }
import ./rules { Sound }

// `counts`, `steps` and `follows` describe the move into the formation, whose `number` is from 1.
pub data Position {
  number: Int,
  formation: Name,
  at: Point,
  counts: Counts,
  steps: Steps,
  follows: Student?,
}

pub Position is Json { is_saved = true }

// Returns each marcher's positions, in the order of the show.
pub fn positions(sound: Sound) -> Map<Student, List<Position>> {
  claim every student: Student { result.has(student) == sound.drill.marchers.has(student) }
  claim every student, sheet in result { is_sheet_of(student, sound.drill.formations, sheet) }

  var sheets = Map.of(sound.drill.marchers, student => (student, List<Position>()))
  for index, formation in sound.drill.formations {
    invariant every student: Student { sheets.has(student) == sound.drill.marchers.has(student) }
    invariant every student, sheet in sheets {
      is_sheet_of(student, sound.drill.formations[..index], sheet)
    }

    spec before = sheets
    add_formation(edit sheets, formation)

    // Every marcher has a spot, so every sheet has grown.
    prove every student, sheet in sheets {
      is_sheet_of(student, sound.drill.formations[..index + 1], sheet)
    } by {
      prove rules.has_one_spot_each(formation.spots(), sound.drill.marchers)
      if formation.spots().first_where(spot => spot.student == student) is some(spot) {
        extends_sheet(sound.drill.formations, index, before[student], sheet, spot)
      }
    }
  }

  sheets
}

// Adds one position to each sheet.
fn add_formation(edit sheets: Map<Student, List<Position>>, formation: Formation) {
  proved require formation.spots().all_distinct(spot => spot.student)
  proved require formation.follows.all_distinct(note => note.follower)
  proved require every spot in formation.spots() { sheets.has(spot.student) }
  claim every student: Student { sheets.has(student) == (old sheets).has(student) }
  claim every spot in formation.spots() {
    is_extended((old sheets)[spot.student], sheets[spot.student], spot, formation)
  }

  leaders = Map.of(formation.follows, note => (note.follower, note.leader))
  spots = formation.spots()
  for done, spot in spots {
    invariant every student: Student { sheets.has(student) == (old sheets).has(student) }
    invariant every i in 0..done {
      is_extended((old sheets)[spots[i].student], sheets[spots[i].student], spots[i], formation)
    }

    invariant every i in done..spots.size {
      sheets[spots[i].student] == (old sheets)[spots[i].student]
    }

    edit sheet = sheets.get(spot.student) else panic("only marchers have spots")
    steps = if sheet.last() is some(last) { field.distance(last.at, spot.at) } else { 0 }
    sheet.push(Position {
      number: sheet.size + 1,
      formation: formation.name,
      at: spot.at,
      counts: formation.counts,
      steps,
      follows: leaders.get(spot.student),
    })
  }
}

spec fn is_extended(
  before: [Position],
  after: [Position],
  spot: Spot,
  formation: Formation,
) -> Bool {
  after.size == before.size + 1
    and after[..before.size] == before
    and after[before.size].number == after.size
    and is_position_in(formation, spot.student, after[before.size])
    and is_measured(before.last()?.at, after[before.size])
}

proof fn extends_sheet(
  formations: [Formation],
  index: Size,
  before: [Position],
  after: [Position],
  spot: Spot,
) {
  require index < formations.size
  require is_sheet_of(spot.student, formations[..index], before)
  require is_extended(before, after, spot, formations[index])
  claim is_sheet_of(spot.student, formations[..index + 1], after)
}

// The sheet has the student's position in each of the formations, in order.
pub spec fn is_sheet_of(student: Student, formations: [Formation], sheet: [Position]) -> Bool {
  sheet.size == formations.size and every i, position in sheet {
    position.number == i + 1
      and is_position_in(formations[i], student, position)
      and is_measured(if i == 0 { none } else { sheet[i - 1].at }, position)
  }
}

spec fn is_position_in(formation: Formation, student: Student, position: Position) -> Bool {
  position.formation == formation.name
    and position.counts == formation.counts
    and formation.spots().has(Spot { student, at: position.at })
    and if position.follows is some(leader) {
      formation.follows.has(Follow { follower: student, leader })
    } else {
      every note in formation.follows { note.follower != student }
    }
}

spec fn is_measured(from: Point?, position: Position) -> Bool {
  if from is some(start) {
    position.steps == field.distance(start, position.at)
  } else {
    position.steps == 0
  }
}

// Returns the sheets to issue, given each student's latest. Someone who has left gets an empty one.
pub fn revised(sound: Sound, latest: Map<Student, List<Position>>) -> Map<Student, List<Position>> {
  // Nobody is left with a sheet that's out of date.
  claim every student in sound.drill.marchers {
    if result.get(student) is some(sheet) {
      is_sheet_of(student, sound.drill.formations, sheet)
    } else {
      latest.get(student) is some(sheet) and is_sheet_of(student, sound.drill.formations, sheet)
    }
  }

  claim every student, sheet in latest {
    if not sound.drill.marchers.has(student) and not sheet.is_empty() { result.has(student) }
  }

  // Nobody is issued a sheet that's the same as their last, and only marchers get positions.
  claim every student, sheet in result { latest.get(student) != sheet }
  claim every student, sheet in result {
    if not sound.drill.marchers.has(student) { sheet.is_empty() and latest.has(student) }
  }

  var sheets = positions(sound)
  spec current = sheets
  for student, last in latest {
    invariant every id: Student {
      if _rest.has(id) or not latest.has(id) {
        sheets.get(id) == current.get(id)
      } else if latest[id] == (current.get(id) else []) {
        not sheets.has(id)
      } else {
        sheets.get(id) is some(sheet) and sheet == (current.get(id) else [])
      }
    }

    if sheets.get_or_insert(student, []) == last { _ = sheets.swap_remove(student) }
  }

  sheets
}

// Each but `new` names a field of Position that has changed.
pub type Change = new | number | at | counts | steps | follows
pub Change is Json

// `was` is none if the position is new or hasn't changed.
pub data Marked is Json { now: Position, changes: List<Change>, was: Position? }

// `revision` is the one in which this student's sheet last changed.
pub data Sheet is Json {
  title: Text,
  student: Student,
  revision: Int,
  since: Int,
  positions: List<Marked>,
  dropped: List<Position>,
}

// Counts the formations that are marked as changed, new or dropped.
pub fn Sheet.marked_count(self) -> Int {
  @positions.count(marked => not marked.changes.is_empty()) + @dropped.size
}

// Nobody who has something to learn or unlearn counts as up to date, and everyone else does.
pub proof fn counts_every_difference(earlier: [Position], current: [Position], page: Sheet) {
  require earlier.all_distinct(was => was.formation)
  require page.positions == mark(earlier, current) and page.dropped == dropped(earlier, current)
  claim (page.marked_count() == 0)
    == (current.all(now => earlier.has(now)) and earlier.all(was => current.has(was)))
}

// Formations are matched by name.
pub fn mark(earlier: [Position], current: [Position]) -> List<Marked> {
  claim result.size == current.size and every i, marked in result { marked.now == current[i] }

  // Nothing that a student would have to learn goes unmarked, and nothing is marked for no reason.
  claim every marked in result {
    if marked.changes.is_empty() { earlier.has(marked.now) }
  }

  claim if earlier.all_distinct(position => position.formation) {
    every marked in result {
      if earlier.has(marked.now) { marked.changes.is_empty() }
    }
  }

  claim every marked in result { is_marked_against(earlier, marked) }

  current.map(now => mark_one(earlier, now))
}

// A position is new if its formation wasn't on the earlier sheet. Otherwise it's compared with the
// position in that formation.
spec fn is_marked_against(earlier: [Position], marked: Marked) -> Bool {
  if earlier.any(was => was.formation == marked.now.formation) {
    any was in earlier {
      was.formation == marked.now.formation and names_changes(was, marked)
    }
  } else {
    marked.changes == [:new] and marked.was is none
  }
}

// The mark names just the fields that differ, once each, and holds the old position if any do.
spec fn names_changes(was: Position, marked: Marked) -> Bool {
  // A new field won't compile until it's listed here. Decide how it's marked then.
  Position { number, formation: _, at, counts, steps, follows } = marked.now
  marked.changes.all_distinct(change => change)
    and not marked.changes.has(:new)
    and marked.changes.has(:number) == (number != was.number)
    and marked.changes.has(:at) == (at != was.at)
    and marked.changes.has(:counts) == (counts != was.counts)
    and marked.changes.has(:steps) == (steps != was.steps)
    and marked.changes.has(:follows) == (follows != was.follows)
    and if was == marked.now { marked.was is none } else { marked.was == was }
}

fn mark_one(earlier: [Position], now: Position) -> Marked {
  was = earlier.first_where(position => position.formation == now.formation)
    else return Marked { now, changes: [:new], was: none }

  var changes = List<Change>()
  if was.number != now.number { changes.push(:number) }
  if was.at != now.at { changes.push(:at) }
  if was.counts != now.counts { changes.push(:counts) }
  if was.steps != now.steps { changes.push(:steps) }
  if was.follows != now.follows { changes.push(:follows) }
  Marked { now, was: if changes.is_empty() { none } else { was }, changes }
}

// Returns the earlier positions in formations that the student is no longer in.
pub fn dropped(earlier: [Position], current: [Position]) -> List<Position> {
  claim every was in earlier {
    result.has(was) or any now in current { now.formation == was.formation }
  }

  // Nobody is told to skip a formation that they're still in, or one that they never were in.
  claim every was in result {
    earlier.has(was) and every now in current { now.formation != was.formation }
  }

  claim if earlier.all_distinct(was => was.formation) { result.all_distinct(was => was.formation) }

  earlier.filter(was => not current.any(now => now.formation == was.formation))
}
