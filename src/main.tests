// These tests run the real server beside an empty database, on a simulated network and clock.
import json
import sim
import sql
import tasks
import server/access_test { Customer }
import server/db { Schema }
import server/scenarios {
  Reply, TestClient, anonymous, as_user, becomes_true, day, kill, start, wait,
}
import server/test_db
import ./access { admin_id }
import ./changes
import ./drill { Drill }
import ./helpers {
  add_after, add_band, add_reserve, add_show, add_student, admin, admin_token, places_in, redraw,
  refusal_of, remove, server_settings, signed_in, stored_drill, substitute, with_parade,
  with_server, with_token,
}
import ./samples {
  ann, at, band, bo, cy, di, ed, flo, formation, gap, notes, parade, rank, with_ids,
}

with scenarios

test "only staff hand out tokens, and a new token ends the last one" {
  with_server(() => {
    as_ann = signed_in(add_student("Ann"))
    expect as_ann.post("/accounts/{ann}/token", "").status() == 403
    expect admin().post("/accounts/{ann}/token", "").status() == 201
    expect as_ann.post("/accounts/{ann}/token", "").status() == 401
  })
}

test "the admin's token is a setting, so a request can't replace it" {
  with_server(() => {
    refused = admin().post("/accounts/1/token", "")
    expect refused.status() == 409 and refused.text_at("code") == "token_is_a_setting"
  })
}

test "an upgrade ends a token that was stored for the admin, and no other" {
  earlier = database.Migrations.steps[..13]  // those before admin_has_no_stored_token
  inserts: [Sql] = [
    "update account set token_hash = 'one'",
    "insert into account (name, role, token_hash) values ('Max', 'staff', 'two')",
  ]
  test_db.run(main, earlier, settings: server_settings, inserts: inserts, () => {
    expect test_db.rows("select name from account where token_hash is not null") == [["Max"]]
    expect refusal_of("update account set token_hash = 'one' where id = 1") == "a value is invalid"
    expect refusal_of("update account set token_hash = 'one' where id = 2") == "it was saved"
  })
}

// The admin's, a student's and another member of staff's.
type AccountId = Int where 1 <= it <= 3
type Replacements = List<AccountId> where it.size <= 6

test "every kind of account has one token that works, which is its newest" (ids: Replacements) {
  with_server(() => {
    _ = add_student("Ann")
    _ = admin().post("/accounts", `{"name":"Max","role":"staff"}`)
    var issued: List<(Int, Text)> = [(1, admin_token)]
    for id in ids {
      reply = admin().post("/accounts/{id}/token", "")
      if reply.status() == 201 { issued.push((id, reply.text_at("token"))) }

      for i, (account, token) in issued {
        is_newest = issued[i + 1..].all(((later, _)) => later != account)
        expect with_token("caller", token).get("/accounts").status()
          == if is_newest { 200 } else { 401 }
      }
    }

    expect [2, 3].all(
      id => issued.count(((account, _)) => account == id) == ids.count(asked => asked == id)
    )
  })
}

test "the list of shows needs a token" {
  with_server(() => {
    expect admin().get("/shows").int_at("items.size") == 0
    expect signed_in(add_student("Ann")).get("/shows").int_at("items.size") == 0
    expect anonymous().get("/shows").status() == 401
  })
}

test "a show outlasts a restart, and each revision is kept" {
  with_parade(() => {
    wider = Drill { ..parade(), max_stride: 1.25 }
    expect redraw(1, wider).int_at("revision") == 2
    kill()
    start([])
    expect stored_drill() == wider and admin().get("/shows").int_at("items.0.revision") == 2
    expect json.decode<Drill>(admin().get("/shows/1?revision=1").json_at("drill")) == parade()
    expect admin().get("/shows/1/revisions").int_at("items.size") == 2
    for path in ["/shows/2", "/shows/2/revisions", "/shows/1?revision=3"] {
      expect admin().get(path).status() == 404
    }
  })
}

test "a drill that breaks a rule is refused with its problems, and isn't saved" {
  with_parade(() => {
    slow = Drill { ..parade(), max_stride: 0.49 }
    for refused in [add_show(slow), redraw(1, slow)] {
      expect refused.status() == 422 and refused.int_at("problems.size") == 8
      expect refused.text_at("problems.0.formation") == "Ballad"
      expect refused.text_at("problems.0.fault.problem") == "too_far"
    }

    expect admin().get("/shows").int_at("items.size") == 1 and stored_drill() == parade()
  })
}

test "only students march" {
  with_parade(() => {
    id = each(admin_id, 99)
    solo = formation("Solo", 0, [rank(0, 0, [id])])
    refused = add_show(Drill { max_stride: 1, marchers: [id], formations: [solo] })
    expect refused.status() == 422 and refused.text_at("code") == "not_a_student"
  })
}

test "a change to an old revision is refused" {
  with_parade(() => {
    expect redraw(1, parade()).status() == 200
    expect redraw(each(1, 3), parade()).text_at("code") == "stale_revision"
  })
}

test "a removal repairs each formation in the way that's asked" {
  with_parade(() => {
    body =
      with_ids(`{"based_on":1,"student":$Bo,"repair":"respace","except":{"Closer":"leave_gap"}}`)
    expect admin().post("/shows/1/removals", body).int_at("revision") == 2
    expect places_in(0) == "[{ann},{cy},{di}]"
      and places_in(1) == "[{ann},{cy},{di}]"
      and places_in(2) == "[{ann},null,{cy},{di}]"
    expect stored_drill().formations[1].follows == notes([(cy, ann), (di, cy)])
    expect remove(2, bo, "respace").text_at("problems.0.fault.problem") == "not_marching"
    expect remove(2, ann, "shrug").status() == 400
  })
}

test "a respacing that's refused changes nothing" {
  with_parade(() => {
    tight = Drill { ..parade(), max_stride: 0.5 }
    expect redraw(1, tight).status() == 200

    body =
      with_ids(`{"based_on":2,"student":$Ann,"repair":"leave_gap","except":{"Ballad":"respace"}}`)
    refused = admin().post("/shows/1/removals", body)
    expect refused.status() == 422 and refused.int_at("problems.size") == 4
    expect refused.text_at("problems.0.formation") == "Ballad"
    expect refused.text_at("problems.3.formation") == "Closer"
    expect stored_drill() == tight and admin().get("/shows/1").int_at("revision") == 2
  })
}

test "of several removals at once, one is made and the others are told that they're stale" {
  with_parade(() => {
    statuses = tasks.map_index(4, i => remove(1, band[i], "respace").status())
    expect statuses.sorted() == [200, 409, 409, 409]
    expect stored_drill().marchers == [ann, bo, cy, di].filter(id => statuses[id - ann] == 409)
  })
}

test "a retry gets the first reply, even if that was lost" {
  with_parade(() => {
    arranger = admin().with_header("idempotency-key", "k")
    body = with_ids(`{"based_on":1,"student":$Bo,"repair":"respace"}`)
    _ = simulate(only: [:lost_reply], () => arranger.post("/shows/1/removals", body))
    expect arranger.post("/shows/1/removals", body).int_at("revision") == 2
    expect admin().get("/shows/1/revisions").int_at("items.size") == 2
  })
}

// Returns all that staff can read of the first show, apart from the times of its revisions.
fn whole_show() -> List<Text> {
  paths: List<Text> = [
    "",
    "/reserves",
    "/sheets/{ann}",
    "/sheets/{bo}",
    "/sheets/{cy}",
    "/sheets/{di}",
  ]
  paths.map(path => admin().get("/shows/1{path}").body)
}

// Makes a substitution under every kind of fault but those in `except`.
fn expect_whole_or_nothing(except: [sim.FaultKind]) {
  with_parade(() => {
    _ = add_reserve(ed)
    before = whole_show()
    reply = simulate(except: except, () => substitute(1, bo, ed))

    // A write goes on after its client is cut off, for up to the route's limit of 2m.
    if reply.end is not :status(_) { wait(3m) }
    expect becomes_true(5m, () => admin().get("/shows/1").end is :status(200))

    if stored_drill() == parade() {
      expect reply.end is not :status(200) and whole_show() == before
      expect admin().get("/shows/1/sheets/{ed}").status() == 404
      expect substitute(1, bo, ed).status() == 200
    }

    expect [0, 1, 2].all(i => places_in(i) == "[{ann},{ed},{cy},{di}]")
    expect admin().get("/shows/1/revisions").int_at("items.size") == 2
    expect admin().get("/shows/1/reserves").json_at("reserves") == "[]"
    expect [ann, bo, cy, di, ed].map(id => admin().get("/shows/1/sheets/{id}").int_at("revision"))
      == [1, 2, 2, 1, 2]
  })
}

// With `:disk_full`, the scene ends by repeating its writes without room. That makes it so long
// that stet leaves out some of the single faults, so it's left to the next test.
test "whatever fails, a change is saved with its sheets and reserves, or not at all" {
  set_time_limit(5m)
  expect_whole_or_nothing(except: [:disk_full])
}

// This is just for those repeats. It says `except`, since `only` would ask for a write to a file.
test "a change is answered when the server is short of disk or memory" {
  set_time_limit(5m)
  expect_whole_or_nothing(except: sim.FaultKind.all.filter(kind => kind is not :disk_full | :error))
}

test "a reserve is a student who isn't marching" {
  with_parade(() => {
    expect [ed, ed, flo, ann, admin_id, 99].map(id => add_reserve(id).status())
      == [204, 204, 204, 409, 422, 422]
    expect admin().delete("/shows/1/reserves/{flo}").status() == 204
    expect admin().delete("/shows/1/reserves/{flo}").status() == 404
    expect admin().get("/shows/1/reserves").json_at("reserves") == "[{ed}]"
    expect admin().put("/shows/2/reserves/{ed}", "").status() == 404
  })
}

test "a reserve can be substituted once, and whoever left isn't a reserve" {
  with_parade(() => {
    expect substitute(1, bo, ed).text_at("problems.0.fault.problem") == "not_a_reserve"
    _ = add_reserve(ed)
    expect substitute(1, flo, ed).text_at("problems.0.fault.problem") == "not_marching"
    expect substitute(1, bo, ed).status() == 200 and places_in(2) == "[{ann},{ed},{cy},{di}]"
    expect admin().get("/shows/1/reserves").json_at("reserves") == "[]"
    expect substitute(2, cy, ed).status() == 422 and substitute(2, cy, bo).status() == 422
  })
}

test "a student who is made a reserve and a marcher at once ends up only marching" {
  with_parade(() => {
    statuses = simulate(only: [], () => tasks.map_index(3, i => {
      reply = if i == 1 { add_after(1, ed, bo) } else { add_reserve(ed) }
      reply.status()
    }))

    expect statuses[1] == 200 and [statuses[0], statuses[2]].all(status => status is 204 | 409)
    expect stored_drill().marchers.has(ed)
    expect admin().get("/shows/1/reserves").json_at("reserves") == "[]"
  })
}

test "a reserve who is substituted and released at once is only one of those" {
  with_parade(() => {
    _ = add_reserve(ed)
    statuses = simulate(only: [], () => tasks.map_index(2, i => {
      reply = if i == 0 { substitute(1, bo, ed) } else { admin().delete("/shows/1/reserves/{ed}") }
      reply.status()
    }))

    expect statuses == if stored_drill().marchers.has(ed) { [200, 404] } else { [422, 204] }
    expect admin().get("/shows/1/reserves").json_at("reserves") == "[]"
  })
}

test "the database refuses a marching reserve, half a change, and any rewriting of the past" {
  with_parade(() => {
    expect add_reserve(ed).status() == 204 and redraw(1, parade()).status() == 200
    expect refusal_of("insert into reserve values (1, {ann})").contains("no_reserve_is_marching")
    expect refusal_of("""
      with moved as (update show set revision = 3)
      insert into revision (show_id, number, kind, made_by, drill)
      values (1, 3, 'drawn', 1, jsonb_build_object('marchers', array[{ed}::bigint]))
      """)
      .contains("no_reserve_is_marching")
    expect refusal_of("update show set revision = 1").contains("show_is_at_latest_revision")
    expect refusal_of("update revision set made_by = 2").contains("revision_is_never_altered")
    expect refusal_of("update sheet set positions = '[]'").contains("sheet_is_never_altered")
    expect refusal_of("delete from sheet").contains("sheet_is_never_deleted")
    expect redraw(2, parade()).status() == 200
    expect refusal_of("delete from revision where number = 2").contains("revision_is_never_deleted")
  })
}

test "a student is added in a gap or beside a marcher, and stops being a reserve" {
  with_parade(() => {
    _ = add_reserve(ed)
    _ = remove(1, bo, "leave_gap")
    place = with_ids(
      `"place":"only_gap","except":{"Ballad":{"gap_at":{"x":2,"y":4}},"Closer":{"after":$Cy}}}`
    )
    replies = [admin_id, ed].map(id => {
      admin().post("/shows/1/additions", "\{\"based_on\":2,\"student\":{id},{place}")
    })

    expect replies[0].text_at("code") == "not_a_student" and replies[1].status() == 200
    expect [0, 1, 2].map(i => places_in(i))
      == ["[{ann},{ed},{cy},{di}]", "[{ann},{ed},{cy},{di}]", "[{ann},{cy},{ed},{di}]"]
    expect admin().get("/shows/1/reserves").json_at("reserves") == "[]"
  })
}

test "a sheet keeps its marks through later changes, and can be compared with any revision" {
  with_parade(() => {
    as_cy = signed_in(cy)
    expect as_cy.get("/shows/1/sheets/{cy}").json_at("positions.0.changes") == `["new"]`
    expect remove(1, bo, "respace").json_at("revised_sheets") == "[{bo},{cy}]"
    expect remove(2, di, "leave_gap").json_at("revised_sheets") == "[{di}]"

    revised = as_cy.get("/shows/1/sheets/{cy}")
    expect revised.int_at("revision") == 2 and revised.int_at("since") == 1
    expect revised.json_at("positions.1.changes") == `["at","follows"]`
    expect revised.json_at("positions.1.was.at") == json.encode(at(4, 4))
    expect revised.json_at("positions.1.now.at") == json.encode(at(3, 4))

    expect remove(3, ann, "leave_gap").json_at("revised_sheets") == "[{ann},{cy}]"
    marks = ["", "?since=3", "?since=1", "?since=4"].map(
      query => as_cy.get("/shows/1/sheets/{cy}{query}").json_at("positions.1.changes")
    )
    expect marks == [`["at","follows"]`, `["follows"]`, `["at","follows"]`, "[]"]
    expect as_cy.get("/shows/1/sheets/{cy}?since=5").status() == 400

    left = admin().get("/shows/1/sheets/{bo}")
    expect left.int_at("positions.size") == 0 and left.int_at("dropped.size") == 3
  })
}

test "a student reads only their own account, shows and sheet" {
  with_parade(() => {
    (as_ann, as_ed) = (signed_in(ann), signed_in(ed))
    expect as_ann.get("/accounts").json_at("items")
      == with_ids(`[{"id":$Ann,"name":"Ann","role":"student"}]`)
    expect as_ann.get("/shows").int_at("items.size") == 1
      and as_ed.get("/shows").int_at("items.size") == 0
    expect as_ann.get("/shows/1/sheets/{ann}").status() == 200
    expect as_ann.get("/shows/1/sheets/{bo}").status() == 404
    expect as_ed.get("/shows/1/sheets/{ann}").status() == 404
      and as_ed.get("/shows/1/sheets/{ed}").status() == 404
    expect as_ann.get("/shows/1").status() == 403
  })
}

// Each student marches in a show of their own, whose cast the staff then change.
fn set_up_student(name: Str) -> Customer {
  (id, partner, reserve) = (add_student(name), add_student("partner"), add_student("reserve"))
  duet = formation("{name}'s duet", 0, [rank(0, 4, [id, partner])])
  draft = Drill { max_stride: 1, min_spacing: 1, marchers: [id, partner], formations: [duet] }
  body = json.object().put("title", "{name}'s show").put("drill", draft).finish()
  show = "/shows/{admin().post("/shows", body).int_at("show")}"
  student = signed_in(id)
  expect admin().put("{show}/reserves/{reserve}", "").status() == 204

  removal = json.object().put("based_on", 1).put("student", partner).put("repair", "leave_gap")
  expect admin().post("{show}/removals", removal.finish()).status() == 200
  addition = json.object().put("based_on", 2).put("student", partner).put("place", "only_gap")
  expect admin().post("{show}/additions", addition.finish()).status() == 200
  again = json.object().put("based_on", 3).put("student", partner).put("repair", "respace")
  except = json.object().put(duet.name, "auto")
  expect admin().post("{show}/removals", again.object("except", except).finish()).status() == 200
  nearby = json.object()
    .put("based_on", 4)
    .put("student", partner)
    .object("place", json.object().put("gap_near", id))
  expect admin().post("{show}/additions", nearby.finish()).status() == 200
  expect student.get("{show}/sheets/{id}").status() == 200
  expect student.put("{show}/sheets/{id}/seen", `{"revision":1}`).status() == 204
  expect student.put("{show}/sheets/{id}/seen", `{"revision":0}`).status() == 204
  expect student.get("{show}/behind").text_at("behind.0.name") == name

  Customer {
    people: [student],
    staff: [admin()],
    staff_only: [
      "POST /accounts", "/accounts/:id/*", "POST /shows", "/shows/:id", "/shows/:id/drill",
      "/shows/:id/revisions", "/shows/:id/formations/*", "/shows/:id/reserves/*",
      "/shows/:id/removals", "/shows/:id/substitutions", "/shows/:id/additions",
    ],
  }
}

// This finds each route by itself, including any that's added later.
test "each route keeps students apart" {
  set_time_limit(5m)

  // A revision's number isn't anyone's id, though it may equal one.
  access_test.run(with_server, set_up_student, [
    :shared_input("PUT /shows/:id/sheets/:student/seen", "revision"),
  ])
}

test "a printed sheet shows what each changed entry was" {
  with_parade(() => {
    body =
      with_ids(`{"based_on":1,"student":$Bo,"repair":"leave_gap","except":{"Ballad":"respace"}}`)
    _ = admin().post("/shows/1/removals", body)
    expect signed_in(cy).get("/shows/1/sheets/{cy}/text").body == """
      Fall: Cy, revision 2
      Since revision 1: * changed, + new, - dropped

         Set  Formation  Spot (x, y)      Counts  Steps         Follows
         1    Opener     4, 0             0       0             nobody
      *  2    Ballad     3, 4 (was 4, 4)  8       4.13 (was 4)  Ann (was Bo)
      *  3    Closer     4, 8             8       4.13 (was 4)  nobody

      """

    left = admin().get("/shows/1/sheets/{bo}/text")
    expect left.contains("No longer marching") and left.contains("-  3    Closer     dropped")
    expect admin().get("/shows/1/sheets/{ann}/text").contains("+  1    Opener")
    expect signed_in(cy).get("/shows/1/sheets/{ann}/text").status() == 404
  })
}

test "a formation's chart has its spots and its gaps" {
  with_parade(() => {
    _ = remove(1, bo, "leave_gap")
    chart = admin().get("/shows/1/formations/2")
    expect chart.text_at("name") == "Ballad" and chart.int_at("spots.size") == 3
    expect chart.json_at("spots.1") == with_ids(`{"student":$Cy,"at":{"x":4.00,"y":4.00}}`)
    expect chart.json_at("gaps") == `[{"x":2.00,"y":4.00}]`
    expect admin().get("/shows/1/formations/2?revision=1").json_at("gaps") == "[]"
    expect [0, 4].all(number => admin().get("/shows/1/formations/{number}").status() == 404)
  })
}

test "an addition can name its gap in each of 200 formations, in any language" {
  with_server(() => {
    add_band()
    formations = List.filled_by(200, i => {
      formation("行".repeat(97) + i.zero_pad(3), 8, [rank(100, 300, [ann, gap, gap, bo])])
    })

    expect add_show(Drill { max_stride: 1, marchers: [ann, bo], formations }).status() == 201
    except =
      Map.of(formations, formation => { (formation.name, changes.Placement.gap_at(at(200, 100))) })

    body = json.object().put("based_on", 1).put("student", cy).put("place", "only_gap")
    expect admin().post("/shows/1/additions", body.put("except", except).finish()).status() == 200
    expect places_in(199) == "[{ann},null,{cy},{bo}]"
  })
}

test "an addition can't make a drill that's too large to upload again" {
  with_server(() => {
    add_band()
    gaps = List.filled(998, gap)
    lines = [rank(0, 6, [ann, bo, cy]), rank(2, 999, gaps), rank(4, 999, gaps)]
    formations = [formation("Sparse", 0, lines)]
    expect add_show(Drill { max_stride: 1, marchers: [ann, bo, cy], formations }).status() == 201

    // That's 1,999 places, so there's room for one more.
    expect add_after(1, di, ann).status() == 200
    refused = add_after(2, ed, ann)
    expect redraw(admin().get("/shows/1").int_at("revision"), stored_drill()).status() == 200
    expect refused.json_at("problems")
      == `[{"formation":"Sparse","fault":{"problem":"too_many_places"}}]`

    in_gap = with_ids(`{"based_on":3,"student":$Ed,"place":{"gap_at":{"x":0,"y":2}}}`)
    expect admin().post("/shows/1/additions", in_gap).status() == 200
  })
}
