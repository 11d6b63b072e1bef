import ./rules { Move }
import ./samples { at, notes, parade, rank }

fn removed(take draft: Drill, removal: Removal) -> Drill {
  remove(edit draft, removal)
  rules.approve(draft).drill
}

fn only(formation: Text?, fault: Fault) -> List<Problem> { [Problem { formation, fault }] }

test "leaving a gap moves nobody, and repairs the notes" {
  after = removed(parade(), Removal { student: 2, repair: :leave_gap })
  expect after.marchers == [1, 3, 4]
  expect after.formations[0].lines == [rank(0, 6, [1, 0, 3, 4])]
  expect after.formations[1].follows == notes([(3, 1), (4, 3)])
}

test "respacing keeps the endpoints when the marcher on one leaves" {
  after = removed(parade(), Removal { student: 1, repair: :respace })
  expect after.formations[0].spots().map(spot => (spot.student, spot.at))
    == [(2, at(0, 0)), (3, at(3, 0)), (4, at(6, 0))]
}

test "respacing closes older gaps in the same line, but not in others" {
  expect line_without(rank(0, 8, [0, 1, 2, 0, 3]), 2, :respace) == rank(0, 8, [1, 3])
  expect line_without(rank(0, 8, [0, 1, 2, 0, 3]), 9, :respace) == rank(0, 8, [0, 1, 2, 0, 3])
}

test "a soloist leaves a gap, and a pair can't be respaced" {
  expect line_without(rank(0, 0, [1]), 1, :respace) == rank(0, 0, [0])

  var draft = parade()
  draft.formations[2].lines = [rank(8, 6, [1, 2]), rank(9, 6, [3, 4])]
  expect removed(draft, Removal { student: 1, repair: :respace }) fails Refusal {
    problems: only("Closer", :line_too_short),
  }
}

// Marcher 2 goes from x = 2 to x = 0 in the respaced formation, and had no stride to spare.
test "respacing is refused for a move that's too long, whether it arrives or leaves" {
  (respaced, from, to) = each(("Ballad", at(2, 0), at(0, 4)), ("Opener", at(0, 0), at(2, 4)))
  var draft = parade()
  draft.formations[1].counts = 4
  removal = Removal { student: 1, repair: :leave_gap, except: Map.of_pairs([(respaced, :respace)]) }
  _ = removed(draft, removal) catch refused {
    expect refused.problems[..1]
      == only("Ballad", :too_far(Move { student: 2, from, to, steps: 4.48, allowed: 4 }))
    return
  }

  expect false
}

test "a move is judged after both of its formations are respaced" {
  var draft = parade()
  draft.formations[1].counts = 4
  expect removed(draft, Removal { student: 1, repair: :respace }).marchers == [2, 3, 4]
}

test "a removal names a marcher, and formations that exist" {
  expect removed(parade(), Removal { student: 9, repair: :respace }) fails Refusal {
    problems: only(none, :not_marching(Who { student: 9 })),
  }

  removal = Removal { student: 1, repair: :respace, except: Map.of_pairs([("Balad", :leave_gap)]) }
  expect removed(parade(), removal) fails Refusal { problems: only("Balad", :no_such_formation) }
}

test "a reserve takes over a marcher's spots and notes" {
  var draft = parade()
  substitute(edit draft, Substitution { student: 2, reserve: 9 }, [8, 9])
  expect rules.approve(draft).drill.marchers == [1, 9, 3, 4]
  expect draft.formations[2].lines == [rank(8, 6, [1, 9, 3, 4])]
  expect draft.formations[1].follows == notes([(9, 1), (3, 9), (4, 3)])
}

fn added(take draft: Drill, place: Placement) -> Drill {
  add(edit draft, Addition { student: 9, place })
  rules.approve(draft).drill
}

test "a newcomer's line is respaced between the same endpoints" {
  expect added(parade(), :before(1)).formations[0].lines == [rank(0, 6, [9, 1, 2, 3, 4])]
  after = added(parade(), :after(2))
  expect after.formations[2].lines == [rank(8, 6, [1, 2, 9, 3, 4])]
  expect after.formations[1].follows == notes([(2, 1), (9, 2), (4, 3), (3, 9)])
}

test "a newcomer fills the only gap, or the one that's named" {
  one_gap = removed(parade(), Removal { student: 2, repair: :leave_gap })
  expect added(one_gap, :only_gap).formations[2].lines == [rank(8, 6, [1, 9, 3, 4])]

  var draft = removed(one_gap, Removal { student: 3, repair: :leave_gap })
  expect added(draft, :only_gap) fails Refusal { problems: only("Opener", :several_gaps) }

  except: Map<Name, Placement> =
    Map.of_pairs([("Ballad", :gap_at(at(2, 4))), ("Closer", :after(1))])
  add(edit draft, Addition { student: 9, place: :gap_at(at(4, 0)), except })
  expect draft.formations.flat_map(formation => formation.lines)
    == [rank(0, 6, [1, 0, 9, 4]), rank(4, 6, [1, 9, 0, 4]), rank(8, 6, [1, 9, 4])]
}

test "a newcomer needs a place that exists" {
  expect added(parade(), each(:only_gap, :gap_at(at(0, 0)))) fails Refusal {
    problems: only("Opener", :no_such_gap),
  }

  expect added(parade(), :after(7)) fails Refusal {
    problems: only("Opener", :not_marching(Who { student: 7 })),
  }

  expect added(added(parade(), :after(1)), :after(1)) fails Refusal {
    problems: only(none, :already_marching(Who { student: 9 })),
  }
}

test "a newcomer can't be put on someone's spot" {
  var draft = parade()
  draft.formations[0].lines = [rank(0, 6, [1, 2, 3]), rank(1, 0, [4])]
  expect added(draft, :after(4)) fails Refusal { problems: only("Opener", :shared_spot(at(0, 1))) }
}
