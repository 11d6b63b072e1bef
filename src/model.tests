// Compares the changes with a plain model, which is written from the spec's words and uses floats
// and brute force. Six students march in two lines through three formations.
import ./changes { Placement, Repair, Substitution }
import ./drill { Drill, Formation, Line, Name, Spacing }
import ./field { Point }
import ./rules { Pair, Problem }
import ./samples { at, notes }
import ./sheet

type Id = Int where 1 <= it <= 8

type Step =
  | remove(student: Id, repairs: [Repair; 3])
  | substitute(student: Id, reserve: Id)
  | add(student: Id, neighbor: Id, is_after: Bool)
  | fill(student: Id, gaps: [u8; 3]?)  // Which gap of each formation, or none for the only one.

// A 0 in `ids` is a gap.
data Row { x: Int, y: Int, to_x: Int, to_y: Int, ids: List<Int> }
data Picture { rows: List<Row>, leaders: Map<Int, Int> }

const names: List<Name> = ["A", "B", "C"]
const counts = 4

// The lines of the second picture cross at (3, 3), where only a respacing puts anyone.
fn opening() -> List<Picture> {
  [
    Picture { rows: [row(0, 0, 6, 0, [1, 2, 3, 4]), row(0, 5, 6, 1, [5, 6])], leaders: Map() },
    Picture {
      rows: [row(0, 3, 6, 3, [1, 2, 3, 4]), row(0, 6, 6, 0, [5, 6])],
      leaders: Map.of_pairs([(2, 1), (3, 2), (4, 3), (5, 6), (6, 5)]),
    },
    Picture {
      rows: [row(0, 4, 5, 5, [1, 2, 3]), row(2, 7, 7, 0, [5, 4, 6])],
      leaders: Map.of_pairs([(1, 4), (5, 4), (4, 6)]),
    },
  ]
}

fn row(x: Int, y: Int, to_x: Int, to_y: Int, ids: [Int]) -> Row { Row { x, y, to_x, to_y, ids } }

// Returns the quarter step that's nearest, or the higher of two.
fn nearest(from: Int, to: Int, index: Int, size: Int) -> F64 {
  exact = F64(from) + F64((to - from) * index) / F64(size - 1)
  var best = 0.0
  for quarter in 0..40 {
    if (F64(quarter) / 4.0 - exact).abs() <= (best - exact).abs() { best = F64(quarter) / 4.0 }
  }

  best
}

fn Row.point(self, index: Int) -> (F64, F64) {
  (nearest(@x, @to_x, index, @ids.size), nearest(@y, @to_y, index, @ids.size))
}

fn Picture.where_is(self, id: Int) -> (F64, F64)? {
  line = try @rows.first_where(line => line.ids.has(id))
  line.point(try line.ids.find(id))
}

data Gap { row: Int, index: Int, point: (F64, F64) }

fn Picture.gaps(self) -> List<Gap> {
  var gaps = List<Gap>()
  for row, line in @rows {
    for index, id in line.ids {
      if id == 0 { gaps.push(Gap { row, index, point: line.point(index) }) }
    }
  }

  gaps
}

// Returns the point of one of the gaps. If there are none, it's a point that's in no line.
fn Picture.gap_point(self, choice: u8) -> (F64, F64) {
  gaps = @gaps()
  if gaps.is_empty() { (9.0, 9.0) } else { gaps[Int(choice) % gaps.size].point }
}

fn can_be_marched(show: [Picture], reach: F64) -> Bool {
  for i, picture in show {
    if picture.rows.any(line => line.ids.size < 2) { return false }
    for id in 1..=8 {
      (x, y) = picture.where_is(id) else continue
      for other in 1..id {
        if picture.where_is(other) == (x, y) { return false }
      }

      if i > 0 and show[i - 1].where_is(id) is some((from_x, from_y)) {
        if (x - from_x).powi(2) + (y - from_y).powi(2) > reach * reach { return false }
      }
    }
  }

  true
}

// Returns each two marchers who are on different points but too close, with their formation's name.
fn crowded(show: [Picture], min_spacing: Spacing?) -> List<(Text, [Int; 2])> {
  var pairs = List<(Text, [Int; 2])>()
  least = F64((min_spacing else return pairs).units) / 100.0
  for i, picture in show {
    for low in 1..=8 {
      for high in low + 1..=8 {
        (x, y) = picture.where_is(low) else continue
        (to_x, to_y) = picture.where_is(high) else continue
        if 0.0 < ((x - to_x).powi(2) + (y - to_y).powi(2)).sqrt() < least {
          pairs.push((names[i], [low, high]))
        }
      }
    }
  }

  pairs
}

// Returns none if the step names the wrong people, or a gap that isn't there.
fn modeled(take show: List<Picture>, step: Step) -> List<Picture>? {
  marching = show[0].rows.flat_map(line => line.ids)
  (leaving, joining) = match step {
    :remove(student, _) => (student, -1)
    :substitute(student, reserve) => (student, reserve)
    :add(student, neighbor, _) => (neighbor, student)
    :fill(student, gaps) => return if marching.has(student) {
      none
    } else {
      filled(show, student, gaps)
    }
  }

  if not marching.has(leaving) or marching.has(joining) { return none }

  for i in 0..show.size {
    edit picture = show[i]
    edit line = picture.rows.first_where(line => line.ids.has(leaving)) else panic("they march")
    place = line.ids.find(leaving) else panic("they're in it")
    match step {
      :remove(_, repairs) => {
        line.ids[place] = 0
        if repairs[i] == :respace and line.ids.any(id => id != 0) { line.ids.retain(id => id != 0) }
        picture.leaders = passed_on(picture.leaders, leaving, picture.leaders.get(leaving) else 0)
      }
      :substitute(_, _) => {
        line.ids[place] = joining
        if picture.leaders.get(leaving) is some(leader) { picture.leaders[joining] = leader }
        picture.leaders = passed_on(picture.leaders, leaving, joining)
      }
      :add(_, _, is_after) => {
        line.ids.insert(place + Int(is_after), joining)
        line.ids.retain(id => id != 0)
        picture.join_chain(joining)
      }
      :fill(..) => {}
    }
  }

  show
}

fn filled(take show: List<Picture>, student: Int, choices: [u8; 3]?) -> List<Picture>? {
  for i in 0..show.size {
    edit picture = show[i]
    gaps = picture.gaps()
    if choices is none and gaps.size != 1 { return none }
    wanted = picture.gap_point(if choices is some(chosen) { chosen[i] } else { 0 })
    gap = try gaps.first_where(gap => gap.point == wanted)
    picture.rows[gap.row].ids[gap.index] = student
    picture.join_chain(student)
  }

  show
}

// The two marchers that count are the newcomer's neighbors, or at an end of the line, the nearest.
fn Picture.join_chain(edit self, newcomer: Int) {
  var file = (@rows.first_where(line => line.ids.has(newcomer))
    else panic("they march")).ids.filter(id => id != 0)
  if file.size < 3 { return }
  if file.last() == newcomer { file.reverse() }
  at = file.find(newcomer) else panic("they're in it")

  if at > 0 {
    for (behind, ahead) in [(file[at + 1], file[at - 1]), (file[at - 1], file[at + 1])] {
      if @leaders.get(behind) != ahead { continue }
      @leaders[behind] = newcomer
      @leaders[newcomer] = ahead
      return
    }
  } else if @leaders.get(file[2]) == file[1] {  // The newcomer is the line's new head.
    if @leaders.get(file[1]) is some(leader) { @leaders[newcomer] = leader }
    @leaders[file[1]] = newcomer
  } else if @leaders.get(file[1]) == file[2] {  // The newcomer is its new tail.
    for follower in @leaders.keys() {
      if @leaders.get(follower) == file[1] { @leaders[follower] = newcomer }
    }

    @leaders[newcomer] = file[1]
  }
}

fn passed_on(take leaders: Map<Int, Int>, gone: Int, heir: Int) -> Map<Int, Int> {
  for follower in leaders.keys() {
    if leaders.get(follower) == gone { leaders[follower] = heir }
  }

  leaders.retain((follower, leader) => follower != gone and leader != 0 and leader != follower)
  leaders
}

fn as_drill(show: [Picture], max_stride: drill.Stride, min_spacing: Spacing?) -> Drill {
  formations = List.filled_by(show.size, i => Formation {
    name: names[i],
    counts,
    lines: show[i].rows.map(line => Line {
      from: at(field.Steps.units(line.x * 100), field.Steps.units(line.y * 100)),
      to: at(field.Steps.units(line.to_x * 100), field.Steps.units(line.to_y * 100)),
      places: line.ids.map(id => some(id)),
    }),
    follows: notes(show[i].leaders.map((follower, leader) => (follower, leader))),
  })

  Drill { max_stride, min_spacing, marchers: [1, 2, 3, 4, 5, 6], formations }
}

fn as_floats(point: Point) -> (F64, F64) {
  (F64(point.x.units) / 100.0, F64(point.y.units) / 100.0)
}

fn as_steps(length: F64) -> field.Steps {
  field.Steps.units((length * 100.0).to_int() else panic("it's on the field"))
}

fn changed(take draft: Drill, show: [Picture], step: Step) -> rules.Sound {
  match step {
    :remove(student, repairs) => changes.remove(edit draft, student, repairs)
    :substitute(student, reserve) => changes.substitute(
      edit draft,
      Substitution { student, reserve },
      [reserve].filter(id => not draft.marchers.has(id)),
    )
    :add(student, neighbor, is_after) => {
      place: Placement = if is_after { :after(neighbor) } else { :before(neighbor) }
      changes.add(edit draft, student, [place; 3])
    }
    :fill(student, gaps) => {
      var places: [Placement; 3] = [:only_gap; 3]
      if gaps is some(chosen) {
        for i, picture in show {
          (x, y) = picture.gap_point(chosen[i])
          places[i] = :gap_at(at(as_steps(x), as_steps(y)))
        }
      }

      changes.add(edit draft, student, places)
    }
  }

  rules.approve(draft)
}

fn compare(steps: [Step], max_stride: drill.Stride, min_spacing: Spacing? = none) {
  var show = opening(), sound = rules.approve(as_drill(opening(), max_stride, min_spacing))
  for step in steps {
    expected = modeled(show, step)
    can_march =
      expected is some(next) and can_be_marched(next, F64(max_stride.units * counts) / 100.0)
    too_close = crowded(expected else [], min_spacing)
    is_allowed = can_march and too_close.is_empty()
    sound = changed(sound.drill, show, step) catch refusal {
      expect not is_allowed
      if can_march {
        expect refusal.problems.size == too_close.size
          and too_close.all(((formation, students)) => {
            refusal.problems.has(Problem { formation, fault: :too_close(Pair { students }) })
          })
      }

      continue
    }

    expect is_allowed
    show = expected else panic("it's allowed")

    sheets = sheet.positions(sound)
    for i in 0..show.size {
      expect sound.drill.formations[i].lines
          .flat_map(line => line.gaps())
          .map(point => as_floats(point))
        == show[i].gaps().map(gap => gap.point)
      for id in 1..=8 {
        position = sheets.get(id).map(positions => copy positions[i])
        expect position.map(p => as_floats(p.at)) == show[i].where_is(id)
        expect position?.follows == show[i].leaders.get(id)
      }
    }
  }
}

test "any series of changes agrees with the model" (steps: List<Step>, is_tight: Bool) {
  compare(steps, if is_tight { 1 } else { 3 })
}

test "every respacing that follows an addition agrees with the model" {
  added = Step.add(7, each(1..7), each(false, true))
  compare(
    [added, :remove(each(1..8), [:respace, :respace, each(:respace, :leave_gap)])],
    each(1, 1.25, 3),
  )
}

test "every way to fill the gaps of one or two leavers agrees with the model" {
  gaps: [Repair; 3] = [:leave_gap; 3]
  choices = each<[u8; 3]?>(none, [0, 0, 0], [0, 1, 0], [1, 1, 1])
  compare(
    [:remove(each(1..7), gaps), :remove(each(1..8), gaps), :fill(7, choices), :fill(8, none)],
    each(1, 3),
  )
}

test "every pair of additions agrees with the model" {
  compare([:add(7, each(1..7), each(false, true)), :add(8, each(1..8), each(false, true))], 3)
}

// The opening's closest marchers are one step apart.
type Room = Spacing where it <= 1

test "any series of changes with a spacing agrees with the model" (steps: List<Step>, room: Room) {
  compare(steps, 3, room)
}

test "every addition and respacing with a spacing agrees with the model" {
  added = Step.add(7, each(1..7), each(false, true))
  compare([added, :remove(each(1..8), [:respace; 3])], 3, each<Spacing>(0.25, 0.5, 0.56, 0.75, 1))
}
