// Scenes of storing and reading shows.
import server/scenarios { kill, start }
import ./access { admin_id }
import ./helpers { admin, remove, stored_drill, with_parade }
import ./samples { bo, formation, parade, rank, with_ids }

with scenarios

test "a show outlasts a restart, and each revision is kept" {
  with_parade(() => {
    wider = Drill { ..parade(), max_stride: 1.25 }
    expect helpers.redraw(1, wider).int_at("revision") == 2
    kill()
    start([])
    expect stored_drill() == wider and admin().get("/shows").int_at("items.0.revision") == 2
    expect json.decode<Drill>(admin().get("/shows/1?revision=1").json_at("drill")) == parade()
    expect admin().get("/shows/1/revisions").int_at("items.size") == 2
    for path in ["/shows/2", "/shows/2/revisions", "/shows/1?revision=3"] {
      expect admin().get(path).status() == 404
    }
  })
}

test "a drill that breaks a rule is refused with its problems, and isn't saved" {
  with_parade(() => {
    slow = Drill { ..parade(), max_stride: 0.49 }
    for refused in [helpers.add_show(slow), helpers.redraw(1, slow)] {
      expect refused.status() == 422 and refused.int_at("problems.size") == 8
      expect refused.text_at("problems.0.formation") == "Ballad"
      expect refused.text_at("problems.0.fault.problem") == "too_far"
    }

    expect admin().get("/shows").int_at("items.size") == 1 and stored_drill() == parade()
  })
}

test "only students march" {
  with_parade(() => {
    id = each(admin_id, 99)
    solo = formation("Solo", 0, [rank(0, 0, [id])])
    refused = helpers.add_show(Drill { max_stride: 1, marchers: [id], formations: [solo] })
    expect refused.status() == 422 and refused.text_at("code") == "not_a_student"
  })
}

test "a formation's chart has its spots and its gaps" {
  with_parade(() => {
    _ = remove(1, bo, "leave_gap")
    chart = admin().get("/shows/1/formations/2")
    expect chart.text_at("name") == "Ballad" and chart.int_at("spots.size") == 3
    expect chart.json_at("spots.1") == with_ids(`{"student":$Cy,"at":{"x":4.00,"y":4.00}}`)
    expect chart.json_at("gaps") == `[{"x":2.00,"y":4.00}]`
    expect admin().get("/shows/1/formations/2?revision=1").json_at("gaps") == "[]"
    expect [0, 4].all(number => admin().get("/shows/1/formations/{number}").status() == 404)
  })
}
