import ./samples { ann, at, bo, cy, di, ed, gap, notes, parade, rank }

fn faults_in_ballad(change: fn(edit Formation)) -> List<Fault> {
  var draft = parade()
  change(edit draft.formations[1])
  problems = find_problems(draft)
  expect problems.all(problem => problem.formation == "Ballad")
  problems.map(problem => problem.fault)
}

expect approve(parade()).drill == parade()

test "every marcher needs exactly one spot, and nobody else may have one" {
  expect faults_in_ballad(ballad => ballad.lines[0].places[1] = none)
    == [:no_spot(Who { student: bo })]
  expect faults_in_ballad(ballad => ballad.lines.push(rank(5, 0, [bo])))
    == [:two_spots(Who { student: bo })]
  expect faults_in_ballad(ballad => ballad.lines.push(rank(5, 0, [ed])))
    == [:not_marching(Who { student: ed })]
}

test "lines may cross at a gap, but not at a marcher" {
  expect faults_in_ballad(ballad => ballad.lines.push(rank(4, 0, [gap]))) == []
  expect faults_in_ballad(ballad => ballad.lines = [rank(4, 6, [ann, bo]), rank(4, 4, [cy, di])])
    == [:shared_spot(at(0, 4))]
}

test "a line can be too short to give each marcher a grid point" {
  expect faults_in_ballad(ballad => ballad.lines = [rank(4, 0.5, [ann, bo, cy, di])])
    == [:shared_spot(at(0.25, 4))]
}

test "a note names two different marchers, and a ring of followers is allowed" {
  expect faults_in_ballad(ballad => ballad.follows += notes([(ann, di)])) == []
  expect faults_in_ballad(ballad => ballad.follows += notes([(di, ann)]))
    == [:two_leaders(Who { student: di })]

  bad = notes([each((ann, ann), (ann, ed), (ed, ann))])
  expect faults_in_ballad(ballad => ballad.follows += bad) == [:bad_note(bad[0])]
}

test "a move may reach the stride limit, but not pass it" {
  expect faults_in_ballad(ballad => ballad.counts = 4) == []
  expect faults_in_ballad(ballad => ballad.counts = 0).size == 4

  faults = faults_in_ballad(ballad => {
    ballad.counts = 4
    ballad.lines[0].to = at(6.25, 4)
  })

  expect faults.last()
    == :too_far(Move { student: di, from: at(6, 0), to: at(6.25, 4), steps: 4.01, allowed: 4 })
}

test "marchers and formations' names aren't repeated" {
  var draft = parade()
  draft.marchers.push(di)
  draft.formations[2].name = "Opener"
  expect find_problems(draft) == [
    Problem { formation: none, fault: :listed_twice(Who { student: di }) },
    Problem { formation: "Opener", fault: :name_used_twice },
  ]
  expect approve(draft) fails Refusal { .. }
}

fn faults_when_spaced(
  min_spacing: Spacing,
  marchers: [Student],
  lines: [drill.Line],
) -> List<Fault> {
  formations = [samples.formation("Opener", 0, lines)]
  find_problems(Drill { max_stride: 1, min_spacing, marchers, formations })
    .map(problem => problem.fault)
}

test "gaps need no room, and a shared spot or a second spot isn't also too close" {
  expect faults_when_spaced(1, [ann, bo], [rank(0, 1, [ann, gap, gap, gap, bo])]) == []
  expect faults_when_spaced(1, [ann, bo], [rank(0, 0, [ann, bo])]) == [:shared_spot(at(0, 0))]
  expect faults_when_spaced(1, [ann, bo], [rank(0, 0.5, [bo, ann, bo])])
    == [:two_spots(Who { student: bo }), :too_close(Pair { students: [ann, bo] })]
}

test "a crowd gets the usual hundred problems" {
  crowd = List.filled_by(40, i => i + 1)
  expect faults_when_spaced(10, crowd, [rank(0, 9.75, crowd)]).size == 100
}
