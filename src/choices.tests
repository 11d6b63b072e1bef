// Scenes in which the service chooses. Ann, Bo, Cy, Di, Ed and Flo are students 2 to 7.
import server/scenarios { Reply }
import ./drill { Counts, Drill, Formation, Line, Spacing, Student }
import ./field { Coordinate, Point }
import ./helpers { admin, stored_drill, with_show }
import ./samples { at, formation, pairs_at, rank, rank_at, ranks_then_pairs }

with scenarios

fn remove_auto(student: Student, except: Str = `{}`) -> Reply {
  admin().post(
    "/shows/1/removals",
    "\{\"based_on\":1,\"student\":{student},\"repair\":\"auto\",\"except\":{except}\}",
  )
}

fn spots_of(student: Student) -> List<Point> {
  stored_drill().formations
    .flat_map(each_one => each_one.spots())
    .filter(spot => spot.student == student)
    .map(spot => spot.at)
}

fn expect_only(reply: Reply, formation: Str, problem: Str) {
  expect reply.status() == 422 and reply.int_at("problems.size") == 1
  expect reply.text_at("problems.0.formation") == formation
  expect reply.text_at("problems.0.fault.problem") == problem
  expect admin().get("/shows/1").int_at("revision") == 1
}

test "auto respaces two formations that can only be respaced together" {
  with_show(ranks_then_pairs(), () => {
    expect_only(remove_auto(3, `{"C":"respace"}`), "C", "line_too_short")
    expect remove_auto(3).body
      == `{"show":1,"revision":2,"revised_sheets":[3,4],"chosen":{"A":"respace","B":"respace","C":"leave_gap"}}`
    expect spots_of(4) == [at(3, 0), at(3, 4), at(4, 8)]
  })
}

test "auto leaves every gap if respacing would make a later move too long" {
  with_show(ranks_then_pairs(4), () => {
    reply = remove_auto(3)
    expect reply.json_at("chosen") == `{"A":"leave_gap","B":"leave_gap","C":"leave_gap"}`
    expect reply.json_at("revised_sheets") == "[3]"
  })
}

fn with_halt(scene: fn()) {
  with_show([rank_at("A", 0, 0), rank_at("B", 8, 0), pairs_at("C", 4, 4)], scene)
}

test "auto would rather leave gaps than have someone travel who stood still" {
  with_halt(() => {
    expect remove_auto(3).json_at("chosen") == `{"A":"leave_gap","B":"leave_gap","C":"leave_gap"}`
  })
}

test "a repair that's given outright is made, and auto chooses around it if it can" {
  with_halt(() => {
    expect_only(remove_auto(3, `{"B":"respace"}`), "C", "no_workable_choice")
    expect remove_auto(3, `{"A":"respace"}`).json_at("chosen")
      == `{"B":"leave_gap","C":"leave_gap"}`
    expect spots_of(4) == [at(3, 0), at(4, 0), at(4, 4)]
  })
}

test "auto keeps the least spacing, and leaves a soloist's gap" {
  (min_spacing, leaver, chosen, cy) = each<(Spacing?, Student, Str, Coordinate)>(
    (1, 3, "leave_gap", 8.25),
    (none, 3, "respace", 6.25),
    (1, 6, "leave_gap", 8.25),
    (none, 6, "leave_gap", 8.25),
  )
  lines = [rank(0, 12.5, [2, 3, 4, 5]), Line { from: at(6, 0), to: at(6, 0), places: [6] }]
  with_show([formation("A", 0, lines)], min_spacing: min_spacing, scene: () => {
    expect remove_auto(leaver).text_at("chosen.A") == chosen and spots_of(4) == [at(cy, 0)]
  })
}

test "auto can be asked for in just some formations" {
  with_show(ranks_then_pairs(), () => {
    body = `{"based_on":1,"student":3,"repair":"respace","except":{"C":"auto"}}`
    expect admin().post("/shows/1/removals", body).json_at("chosen") == `{"C":"leave_gap"}`
  })
}

test "a removal that leaves nothing to choose has its own problems, and no `chosen`" {
  with_show(ranks_then_pairs(), () => {
    expect_only(remove_auto(3, `{"A":"respace","B":"leave_gap","C":"leave_gap"}`), "B", "too_far")
    expect remove_auto(3, `{"A":"leave_gap","B":"leave_gap","C":"leave_gap"}`).body
      == `{"show":1,"revision":2,"revised_sheets":[3]}`
  })
}

test "a fault in a removal itself comes before there being no choice" {
  with_show(ranks_then_pairs(), () => {
    expect remove_auto(6).json_at("problems")
      == `[{"fault":{"problem":"not_marching","student":6}}]`
    expect_only(remove_auto(3, `{"A":"respace","B":"leave_gap"}`), "B", "no_workable_choice")
    expect_only(
      remove_auto(3, `{"A":"respace","B":"leave_gap","D":"auto"}`),
      "D",
      "no_such_formation",
    )
    except = `{"A":"auto","B":"leave_gap","C":"respace"}`
    expect_only(remove_auto(3, except), "C", "line_too_short")
  })
}

test "a retry gets the choices that were made" {
  with_show(ranks_then_pairs(), () => {
    arranger = admin().with_header("idempotency-key", "k")
    body = `{"based_on":1,"student":3,"repair":"auto"}`
    first = arranger.post("/shows/1/removals", body)
    expect first.status() == 200 and arranger.post("/shows/1/removals", body).body == first.body
  })
}

// Ann, Bo and Cy stand between two gaps in A. `last` is the line of B, which is 4 counts away.
fn with_gaps(last: Line, scene: fn()) {
  with_show([formation("A", 0, [rank(0, 8, [0, 2, 3, 4, 0])]), formation("B", 4, [last])], scene)
}

fn add_di_near(named: Student, except: Str = `{}`) -> Reply {
  place = "\"place\":\{\"gap_near\":{named}\},\"except\":{except}"
  admin().post("/shows/1/additions", "\{\"based_on\":1,\"student\":5,{place}\}")
}

test "gap_near takes the nearest gaps, or in a tie the first" {
  (named, x) = each<(Student, Coordinate)>((4, 8), (3, 0))
  with_gaps(rank(4, 8, [0, 2, 3, 4, 0]), () => {
    expect add_di_near(named).json_at("chosen")
      == `{"A":{"gap_at":{"x":X,"y":0.00}},"B":{"gap_at":{"x":X,"y":4.00}}}`.replace("X", "{x}")
    expect spots_of(5) == [at(x, 0), at(x, 4)]
  })
}

test "gap_near passes over a nearer gap from which the next can't be reached" {
  with_gaps(rank(4, 6, [0, 2, 3, 4]), () => {
    expect_only(add_di_near(4, `{"A":{"gap_at":{"x":8,"y":0}}}`), "B", "no_workable_choice")
    expect add_di_near(4).status() == 200 and spots_of(5) == [at(0, 0), at(0, 4)]
  })
}

test "gap_near names a marcher, and needs a gap" {
  with_gaps(Line { ..rank(4, 6, [2, 3, 4]), from: at(2, 4) }, () => {
    for named in [6, 5] {
      refused = add_di_near(named)
      expect_only(refused, "A", "not_marching")
      expect refused.int_at("problems.0.fault.student") == named
    }

    expect_only(add_di_near(4), "B", "no_such_gap")
    expect_only(add_di_near(4, `{"A":"only_gap"}`), "A", "several_gaps")
    expect_only(add_di_near(4, `{"C":{"gap_near":2}}`), "C", "no_such_formation")
    again = `{"based_on":1,"student":2,"place":{"gap_near":3}}`
    expect admin().post("/shows/1/additions", again).text_at("problems.0.fault.problem")
      == "already_marching"
  })
}

test "`chosen` has just the places that were left to the service" {
  with_gaps(rank(4, 8, [0, 2, 3, 4, 0]), () => {
    if each(true, false) {
      expect add_di_near(4, `{"A":{"gap_at":{"x":0,"y":0}}}`).json_at("chosen")
        == `{"B":{"gap_at":{"x":0.00,"y":4.00}}}`
    } else {
      expect add_di_near(6, `{"A":{"after":4},"B":{"after":4}}`).body
        == `{"show":1,"revision":2,"revised_sheets":[2,3,4,5]}`
    }
  })
}
