// Scenes of who may use each route.
import server/access_test { Customer }
import server/scenarios { anonymous }
import ./drill { Drill }
import ./helpers { add_student, admin, signed_in, with_parade, with_server }
import ./samples { ann, bo, ed, formation, rank, with_ids }

with scenarios

test "the list of shows needs a token" {
  with_server(() => {
    expect admin().get("/shows").int_at("items.size") == 0
    expect signed_in(add_student("Ann")).get("/shows").int_at("items.size") == 0
    expect anonymous().get("/shows").status() == 401
  })
}

test "a student reads only their own account, shows and sheet" {
  with_parade(() => {
    (as_ann, as_ed) = (signed_in(ann), signed_in(ed))
    expect as_ann.get("/accounts").json_at("items")
      == with_ids(`[{"id":$Ann,"name":"Ann","role":"student"}]`)
    expect as_ann.get("/shows").int_at("items.size") == 1
      and as_ed.get("/shows").int_at("items.size") == 0
    expect as_ann.get("/shows/1/sheets/{ann}").status() == 200
    expect as_ann.get("/shows/1/sheets/{bo}").status() == 404
    expect as_ed.get("/shows/1/sheets/{ann}").status() == 404
      and as_ed.get("/shows/1/sheets/{ed}").status() == 404
    expect as_ann.get("/shows/1").status() == 403
  })
}

// Each student marches in a show of their own, whose cast the staff then change.
fn set_up_student(name: Str) -> Customer {
  (id, partner, reserve) = (add_student(name), add_student("partner"), add_student("reserve"))
  duet = formation("{name}'s duet", 0, [rank(0, 4, [id, partner])])
  draft = Drill { max_stride: 1, min_spacing: 1, marchers: [id, partner], formations: [duet] }
  body = json.object().put("title", "{name}'s show").put("drill", draft).finish()
  show = "/shows/{admin().post("/shows", body).int_at("show")}"
  student = signed_in(id)
  expect admin().put("{show}/reserves/{reserve}", "").status() == 204

  removal = json.object().put("based_on", 1).put("student", partner).put("repair", "leave_gap")
  expect admin().post("{show}/removals", removal.finish()).status() == 200
  addition = json.object().put("based_on", 2).put("student", partner).put("place", "only_gap")
  expect admin().post("{show}/additions", addition.finish()).status() == 200
  again = json.object().put("based_on", 3).put("student", partner).put("repair", "respace")
  except = json.object().put(duet.name, "auto")
  expect admin().post("{show}/removals", again.object("except", except).finish()).status() == 200
  nearby = json.object()
    .put("based_on", 4)
    .put("student", partner)
    .object("place", json.object().put("gap_near", id))
  expect admin().post("{show}/additions", nearby.finish()).status() == 200
  expect student.get("{show}/sheets/{id}").status() == 200
  expect student.put("{show}/sheets/{id}/seen", `{"revision":1}`).status() == 204
  expect student.put("{show}/sheets/{id}/seen", `{"revision":0}`).status() == 204
  expect student.get("{show}/behind").text_at("behind.0.name") == name

  Customer {
    people: [student],
    staff: [admin()],
    staff_only: [
      "POST /accounts", "/accounts/:id/*", "POST /shows", "/shows/:id", "/shows/:id/drill",
      "/shows/:id/revisions", "/shows/:id/formations/*", "/shows/:id/reserves/*",
      "/shows/:id/removals", "/shows/:id/substitutions", "/shows/:id/additions",
    ],
  }
}

// This finds each route by itself, including any that's added later.
test "each route keeps students apart" {
  set_time_limit(5m)

  // A revision's number isn't anyone's id, though it may equal one.
  access_test.run(with_server, set_up_student, [
    :shared_input("PUT /shows/:id/sheets/:student/seen", "revision"),
  ])
}
