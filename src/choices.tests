// Scenes in which the service chooses.
import server/scenarios { Reply }
import ./drill { Line, Spacing, Student }
import ./field { Coordinate, Point }
import ./helpers { add_account, admin, remove, remove_bo, stored_drill, with_new_show, with_show }
import ./samples {
  ann, at, bo, cy, di, ed, formation, gap, pairs_at, rank, rank_at, ranks_then_pairs, with_ids,
}

with scenarios

fn remove_auto(student: Student, except: Str = `{}`) -> Reply {
  admin().post(
    "/shows/1/removals",
    "\{\"based_on\":1,\"student\":{student},\"repair\":\"auto\",\"except\":{except}\}",
  )
}

fn spots_of(student: Student) -> List<Point> {
  stored_drill().formations
    .flat_map(each_one => each_one.spots())
    .filter(spot => spot.student == student)
    .map(spot => spot.at)
}

fn expect_only(reply: Reply, formation: Str, problem: Str, revision: Int = 1) {
  expect reply.status() == 422 and reply.int_at("problems.size") == 1
  expect reply.text_at("problems.0.formation") == formation
  expect reply.text_at("problems.0.fault.problem") == problem
  expect admin().get("/shows/1").int_at("revision") == revision
}

test "auto respaces two formations that can only be respaced together" {
  with_show(ranks_then_pairs(), () => {
    expect_only(remove_auto(bo, `{"C":"respace"}`), "C", "line_too_short")
    expect remove_auto(bo).body == with_ids(
      `{"show":1,"revision":2,"revised_sheets":[$Bo,$Cy],"chosen":{"A":"respace","B":"respace","C":"leave_gap"}}`
    )
    expect spots_of(cy) == [at(3, 0), at(3, 4), at(4, 8)]
  })
}

test "auto leaves every gap if respacing would make a later move too long" {
  with_show(ranks_then_pairs(4), () => {
    reply = remove_auto(bo)
    expect reply.json_at("chosen") == `{"A":"leave_gap","B":"leave_gap","C":"leave_gap"}`
    expect reply.json_at("revised_sheets") == "[{bo}]"
  })
}

fn with_halt(scene: fn()) {
  with_show([rank_at("A", 0, 0), rank_at("B", 8, 0), pairs_at("C", 4, 4)], scene)
}

test "auto would rather leave gaps than have someone travel who stood still" {
  with_halt(() => {
    expect remove_auto(bo).json_at("chosen") == `{"A":"leave_gap","B":"leave_gap","C":"leave_gap"}`
  })
}

test "a repair that's given outright is made, and auto chooses around it if it can" {
  with_halt(() => {
    expect_only(remove_auto(bo, `{"B":"respace"}`), "C", "no_workable_choice")
    expect remove_auto(bo, `{"A":"respace"}`).json_at("chosen")
      == `{"B":"leave_gap","C":"leave_gap"}`
    expect spots_of(cy) == [at(3, 0), at(4, 0), at(4, 4)]
  })
}

test "auto keeps the least spacing, and leaves a soloist's gap" {
  (min_spacing, leaver, chosen, cy_x) = each<(Spacing?, Student, Str, Coordinate)>(
    (1, bo, "leave_gap", 8.25),
    (none, bo, "respace", 6.25),
    (1, ed, "leave_gap", 8.25),
    (none, ed, "leave_gap", 8.25),
  )
  lines = [rank(0, 12.5, [ann, bo, cy, di]), Line { from: at(6, 0), to: at(6, 0), places: [ed] }]
  with_show([formation("A", 0, lines)], min_spacing: min_spacing, scene: () => {
    expect remove_auto(leaver).text_at("chosen.A") == chosen and spots_of(cy) == [at(cy_x, 0)]
  })
}

test "auto can be asked for in just some formations" {
  with_show(ranks_then_pairs(), () => {
    body = with_ids(`{"based_on":1,"student":$Bo,"repair":"respace","except":{"C":"auto"}}`)
    expect admin().post("/shows/1/removals", body).json_at("chosen") == `{"C":"leave_gap"}`
  })
}

test "a removal that leaves nothing to choose has its own problems, and no `chosen`" {
  with_show(ranks_then_pairs(), () => {
    expect_only(remove_auto(bo, `{"A":"respace","B":"leave_gap","C":"leave_gap"}`), "B", "too_far")
    expect remove_auto(bo, `{"A":"leave_gap","B":"leave_gap","C":"leave_gap"}`).body
      == with_ids(`{"show":1,"revision":2,"revised_sheets":[$Bo]}`)
  })
}

test "a fault in a removal itself comes before there being no choice" {
  with_show(ranks_then_pairs(), () => {
    expect remove_auto(ed).json_at("problems")
      == with_ids(`[{"fault":{"problem":"not_marching","student":$Ed}}]`)
    expect_only(remove_auto(bo, `{"A":"respace","B":"leave_gap"}`), "B", "no_workable_choice")
    expect_only(
      remove_auto(bo, `{"A":"respace","B":"leave_gap","D":"auto"}`),
      "D",
      "no_such_formation",
    )
    except = `{"A":"auto","B":"leave_gap","C":"respace"}`
    expect_only(remove_auto(bo, except), "C", "line_too_short")
  })
}

test "a retry gets the choices that were made" {
  with_show(ranks_then_pairs(), () => {
    arranger = admin().with_header("idempotency-key", "k")
    first = arranger.post("/shows/1/removals", remove_bo)
    expect first.status() == 200
      and arranger.post("/shows/1/removals", remove_bo).body == first.body
  })
}

// Ann, Bo and Cy stand between two gaps in A. `last` is the line of B, which is 4 counts away.
fn with_gaps(last: Line, scene: fn()) {
  with_show(
    [formation("A", 0, [rank(0, 8, [gap, ann, bo, cy, gap])]), formation("B", 4, [last])],
    scene,
  )
}

fn add_di_near(named: Student, except: Str = `{}`) -> Reply {
  place = "\"place\":\{\"gap_near\":{named}\},\"except\":{except}"
  admin().post("/shows/1/additions", "\{\"based_on\":1,\"student\":{di},{place}\}")
}

test "gap_near takes the nearest gaps, or in a tie the first" {
  (named, x) = each<(Student, Coordinate)>((cy, 8), (bo, 0))
  with_gaps(rank(4, 8, [gap, ann, bo, cy, gap]), () => {
    expect add_di_near(named).json_at("chosen")
      == `{"A":{"gap_at":{"x":X,"y":0.00}},"B":{"gap_at":{"x":X,"y":4.00}}}`.replace("X", "{x}")
    expect spots_of(di) == [at(x, 0), at(x, 4)]
  })
}

test "gap_near passes over a nearer gap from which the next can't be reached" {
  with_gaps(rank(4, 6, [gap, ann, bo, cy]), () => {
    expect_only(add_di_near(cy, `{"A":{"gap_at":{"x":8,"y":0}}}`), "B", "no_workable_choice")
    expect add_di_near(cy).status() == 200 and spots_of(di) == [at(0, 0), at(0, 4)]
  })
}

test "gap_near names a marcher, and needs a gap" {
  with_gaps(Line { ..rank(4, 6, [ann, bo, cy]), from: at(2, 4) }, () => {
    for named in [ed, di] {
      refused = add_di_near(named)
      expect_only(refused, "A", "not_marching")
      expect refused.int_at("problems.0.fault.student") == named
    }

    expect_only(add_di_near(cy), "B", "no_such_gap")
    expect_only(add_di_near(cy, `{"A":"only_gap"}`), "A", "several_gaps")
    expect_only(add_di_near(cy, with_ids(`{"C":{"gap_near":$Ann}}`)), "C", "no_such_formation")
    again = with_ids(`{"based_on":1,"student":$Ann,"place":{"gap_near":$Bo}}`)
    expect admin().post("/shows/1/additions", again).text_at("problems.0.fault.problem")
      == "already_marching"
  })
}

test "`chosen` has just the places that were left to the service" {
  with_gaps(rank(4, 8, [gap, ann, bo, cy, gap]), () => {
    if each(true, false) {
      expect add_di_near(cy, `{"A":{"gap_at":{"x":0,"y":0}}}`).json_at("chosen")
        == `{"B":{"gap_at":{"x":0.00,"y":4.00}}}`
    } else {
      expect add_di_near(ed, with_ids(`{"A":{"after":$Cy},"B":{"after":$Cy}}`)).body
        == with_ids(`{"show":1,"revision":2,"revised_sheets":[$Ann,$Bo,$Cy,$Di]}`)
    }
  })
}

test "there being no choice comes before a newcomer's not being a student" {
  with_new_show(() => {
    max_id = add_account("Max", "staff")
    expect remove(1, bo, "leave_gap").status() == 200
    near_ann = with_ids(`{"based_on":2,"student":$Max,"place":{"gap_near":$Ann},"except":{}}`)
      .replace("$Max", "{max_id}")
    refused = admin().post("/shows/1/additions", near_ann)
    expect refused.status() == 422 and refused.text_at("code") == "not_a_student"

    except_b = near_ann.replace(`{}`, with_ids(`{"B":{"before":$Ann}}`))
    expect_only(
      admin().post("/shows/1/additions", except_b),
      "B",
      "no_workable_choice",
      revision: 2,
    )
  })
}
