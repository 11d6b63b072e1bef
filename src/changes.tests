import ./rules { Move }
import ./samples { ann, at, bo, cy, di, ed, flo, gap, notes, parade, rank }

fn removed(take draft: Drill, student: Student, repairs: [Repair]) -> Drill {
  remove(edit draft, student, repairs)
  rules.approve(draft).drill
}

fn only(formation: Text?, fault: Fault) -> List<Problem> { [Problem { formation, fault }] }

test "leaving a gap moves nobody, and repairs the notes" {
  after = removed(parade(), bo, [:leave_gap; 3])
  expect after.marchers == [ann, cy, di]
  expect after.formations[0].lines == [rank(0, 6, [ann, gap, cy, di])]
  expect after.formations[1].follows == notes([(cy, ann), (di, cy)])
}

test "respacing keeps the endpoints when the marcher on one leaves" {
  after = removed(parade(), ann, [:respace; 3])
  expect after.formations[0].spots().map(spot => (spot.student, spot.at))
    == [(bo, at(0, 0)), (cy, at(3, 0)), (di, at(6, 0))]
}

test "respacing closes older gaps in the same line, but not in others" {
  expect line_without(rank(0, 8, [gap, ann, bo, gap, cy]), bo, :respace) == rank(0, 8, [ann, cy])
  expect line_without(rank(0, 8, [gap, ann, bo, gap, cy]), ed, :respace)
    == rank(0, 8, [gap, ann, bo, gap, cy])
}

test "a soloist leaves a gap, and a pair can't be respaced" {
  expect line_without(rank(0, 0, [ann]), ann, :respace) == rank(0, 0, [gap])

  var draft = parade()
  draft.formations[2].lines = [rank(8, 6, [ann, bo]), rank(9, 6, [cy, di])]
  expect removed(draft, ann, [:respace; 3]) fails Refusal {
    problems: only("Closer", :line_too_short),
  }
}

// Bo goes from x = 2 to x = 0 in the respaced formation, and had no stride to spare.
test "respacing is refused for a move that's too long, whether it arrives or leaves" {
  (respaced, from, to) = each(("Ballad", at(2, 0), at(0, 4)), ("Opener", at(0, 0), at(2, 4)))
  var draft = parade()
  draft.formations[1].counts = 4
  repairs: List<Repair> = draft.formations.map(formation => if formation.name == respaced {
    :respace
  } else {
    :leave_gap
  })

  _ = removed(draft, ann, repairs) catch refused {
    expect refused.problems[..1]
      == only("Ballad", :too_far(Move { student: bo, from, to, steps: 4.48, allowed: 4 }))
    return
  }

  expect false
}

test "a move is judged after both of its formations are respaced" {
  var draft = parade()
  draft.formations[1].counts = 4
  expect removed(draft, ann, [:respace; 3]).marchers == [bo, cy, di]
}

test "a removal names a marcher" {
  expect removed(parade(), ed, [:respace; 3]) fails Refusal {
    problems: only(none, :not_marching(Who { student: ed })),
  }
}

test "a reserve takes over a marcher's spots and notes" {
  var draft = parade()
  substitute(edit draft, Substitution { student: bo, reserve: ed }, [flo, ed])
  expect rules.approve(draft).drill.marchers == [ann, ed, cy, di]
  expect draft.formations[2].lines == [rank(8, 6, [ann, ed, cy, di])]
  expect draft.formations[1].follows == notes([(ed, ann), (cy, ed), (di, cy)])
}

fn added(take draft: Drill, place: Placement) -> Drill {
  add(edit draft, ed, [place; 3])
  rules.approve(draft).drill
}

test "a newcomer's line is respaced between the same endpoints" {
  expect added(parade(), :before(ann)).formations[0].lines == [rank(0, 6, [ed, ann, bo, cy, di])]
  after = added(parade(), :after(bo))
  expect after.formations[2].lines == [rank(8, 6, [ann, bo, ed, cy, di])]
  expect after.formations[1].follows == notes([(bo, ann), (ed, bo), (di, cy), (cy, ed)])
}

test "a newcomer fills the only gap, or the one that's named" {
  one_gap = removed(parade(), bo, [:leave_gap; 3])
  expect added(one_gap, :only_gap).formations[2].lines == [rank(8, 6, [ann, ed, cy, di])]

  var draft = removed(one_gap, cy, [:leave_gap; 3])
  expect added(draft, :only_gap) fails Refusal { problems: only("Opener", :several_gaps) }

  add(edit draft, ed, [:gap_at(at(4, 0)), :gap_at(at(2, 4)), :after(ann)])
  expect draft.formations.flat_map(formation => formation.lines)
    == [rank(0, 6, [ann, gap, ed, di]), rank(4, 6, [ann, ed, gap, di]), rank(8, 6, [ann, ed, di])]
}

test "a newcomer needs a place that exists" {
  expect added(parade(), each(:only_gap, :gap_at(at(0, 0)))) fails Refusal {
    problems: only("Opener", :no_such_gap),
  }

  expect added(parade(), :after(flo)) fails Refusal {
    problems: only("Opener", :not_marching(Who { student: flo })),
  }

  expect added(added(parade(), :after(ann)), :after(ann)) fails Refusal {
    problems: only(none, :already_marching(Who { student: ed })),
  }
}

test "a newcomer can't be put on someone's spot" {
  var draft = parade()
  draft.formations[0].lines = [rank(0, 6, [ann, bo, cy]), rank(1, 0, [di])]
  expect added(draft, :after(di)) fails Refusal { problems: only("Opener", :shared_spot(at(0, 1))) }
}
