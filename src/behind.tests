// Scenes of the list of who is behind.
import tasks
import server/scenarios { TestClient, anonymous }
import ./drill { Counts }
import ./helpers {
  add_reserve, add_student, admin, as_preview, bo_in_only_gap, listing, marks_on, record, redraw,
  remove, remove_bo, signed_in, stored_drill, stored_rows, substitute, with_learned_show,
  with_new_show,
}
import ./samples { ann, bo, cy, di, ed, flo, with_ids }

with scenarios

fn list(client: TestClient = admin()) -> Text { client.get("/shows/1/behind").body }

test "everyone is behind in a new show, until it's recorded that they've learned it" {
  with_new_show(() => {
    before = stored_rows()
    everyone = listing(1, [(ann, 0, 3), (bo, 0, 3), (cy, 0, 3), (di, 0, 3)])
    expect list() == everyone and list() == everyone and stored_rows() == before

    for id in [ann, bo, cy, di] { expect record(admin(), id, 1).status() == 204 }
    expect list() == `{"revision":1,"behind":[]}`
  })
}

test "a removal puts just those who are moved behind, and its preview nobody" {
  with_learned_show(() => {
    preview = as_preview(remove_bo)
    expect admin().post("/shows/1/removals", preview).status() == 200 and list() == listing(1, [])
    expect remove(1, bo, "auto").status() == 200
    expect list()
      == with_ids(`{"revision":2,"behind":[{"student":$Cy,"name":"Cy","since":1,"formations":3}]}`)
  })
}

test "only staff and those who have a sheet can ask who is behind" {
  with_learned_show(() => {
    expect remove(1, bo, "auto").status() == 200
    expect list(signed_in(cy)) == listing(2, [(cy, 1, 3)])
    expect list(signed_in(bo)) == listing(2, [])

    no_show = admin().get("/shows/2/behind")
    for outsider in [ed, flo] {
      refused = signed_in(outsider).get("/shows/1/behind")
      expect refused.status() == 404 and no_show.status() == 404 and refused.body == no_show.body
    }

    expect anonymous().get("/shows/1/behind").status() == 401
  })
}

test "a student isn't told who else is behind" {
  with_new_show(() => {
    expect record(admin(), ann, 1).status() == 204
    expect list(signed_in(ann)) == listing(1, [])
      and list(signed_in(cy)) == listing(1, [(cy, 0, 3)])
  })
}

test "a change that's undone leaves behind only those who had learned it" {
  with_learned_show(() => {
    first = stored_drill()
    expect remove(1, bo, "auto").status() == 200 and redraw(2, first).status() == 200
    expect list() == listing(3, [])
    expect record(admin(), cy, 2).status() == 204 and list() == listing(3, [(cy, 2, 3)])
  })
}

test "a substitute is behind, and whoever they replaced isn't" {
  with_learned_show(() => {
    expect substitute(1, bo, ed).status() == 200 and list() == listing(2, [(ed, 0, 3)])
    expect record(admin(), ed, 2).status() == 204 and list() == listing(2, [])
  })
}

test "a renamed formation puts everyone behind by a new one and a dropped one" {
  with_learned_show(() => {
    var draft = stored_drill()
    draft.formations[2].name = "D"
    expect redraw(1, draft).status() == 200
    expect list() == listing(2, [(ann, 1, 2), (bo, 1, 2), (cy, 1, 2), (di, 1, 2)])
  })
}

test "a dropped formation is enough to be behind, and a namesake gets no id there" {
  with_learned_show(() => {
    _ = add_student("Ann")
    var draft = stored_drill()
    draft.formations.remove(2)
    draft.marchers.reverse()
    expect redraw(1, draft).status() == 200
    expect list() == listing(2, [(ann, 1, 1), (bo, 1, 1), (cy, 1, 1), (di, 1, 1)])
  })
}

fn recount_c(based_on: Int, counts: Counts) {
  var draft = stored_drill()
  draft.formations[2].counts = counts
  expect redraw(based_on, draft).status() == 200
}

test "those with no record stay behind by the whole drill, though a change is undone" {
  with_new_show(() => {
    everyone = [(ann, 0, 3), (bo, 0, 3), (cy, 0, 3), (di, 0, 3)]
    recount_c(1, 9)
    expect list() == listing(2, everyone)

    cy_sheet = admin().get("/shows/1/sheets/{cy}")
    expect cy_sheet.int_at("since") == 1
    expect marks_on(cy_sheet) == ["[]", "[]", `["counts"]`]

    recount_c(2, 8)
    expect list() == listing(3, everyone)
    expect record(admin(), cy, 3).status() == 204
    expect list() == listing(3, [(ann, 0, 3), (bo, 0, 3), (di, 0, 3)])
  })
}

test "a reserve who is substituted in, out and in again is still behind" {
  with_learned_show(() => {
    expect substitute(1, bo, ed).status() == 200 and list() == listing(2, [(ed, 0, 3)])
    expect add_reserve(bo).status() == 204
    expect substitute(2, ed, bo).status() == 200 and list() == listing(3, [])
    expect add_reserve(ed).status() == 204
    expect substitute(3, bo, ed).status() == 200 and list() == listing(4, [(ed, 0, 3)])
    expect list(signed_in(ed)) == list() and list(signed_in(cy)) == listing(4, [])
  })
}

test "those with no record aren't behind by a formation that's been dropped" {
  with_new_show(() => {
    expect record(admin(), cy, 1).status() == 204
    var draft = stored_drill()
    draft.formations[2].name = "D"
    expect redraw(1, draft).status() == 200
    expect list() == listing(2, [(ann, 0, 3), (bo, 0, 3), (cy, 1, 2), (di, 0, 3)])
  })
}

test "a list that races with a change and a record shows one moment" {
  with_learned_show(() => {
    replies = simulate(only: [], () => tasks.map_index(3, i => match i {
      0 => admin().get("/shows/1/behind")
      1 => substitute(1, bo, ed)
      else => record(admin(), di, 0)
    }))

    expect replies.map(reply => reply.status()) == [200, 200, 204]
    both = listing(2, [(di, 0, 3), (ed, 0, 3)])
    expect [listing(1, []), listing(1, [(di, 0, 3)]), listing(2, [(ed, 0, 3)]), both].has(
      replies[0].body
    )
    expect list() == both
  })
}

test "a marcher who leaves and comes back to the same spots has nothing to learn" {
  with_learned_show(() => {
    expect remove(1, bo, "leave_gap").status() == 200
    expect admin().post("/shows/1/additions", bo_in_only_gap).json_at("revised_sheets") == "[{bo}]"

    bo_sheet = admin().get("/shows/1/sheets/{bo}")
    expect bo_sheet.int_at("revision") == 3 and bo_sheet.int_at("since") == 1
    expect marks_on(bo_sheet) == ["[]", "[]", "[]"] and bo_sheet.json_at("dropped") == "[]"
    expect list() == listing(3, [])
  })
}
