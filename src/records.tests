// Scenes of recording what a student has learned, and of what their sheet then marks.
import tasks
import server/scenarios { TestClient, anonymous, kill, start }
import server/test_db
import ./drill { Drill, Formation }
import ./helpers {
  add_band, add_reserve, add_show, admin, record, remove, signed_in, substitute, with_server,
}
import ./samples { ann, bo, cy, di, ed, flo, formation, notes, rank }

with scenarios

// Revision 2 respaces Cy's line, and revision 3 substitutes Ed for her leader, Di.
fn after_two_changes(scene: fn(TestClient)) {
  with_server(() => {
    add_band()
    opener = Formation {
      ..formation("Opener", 0, [rank(0, 6, [ann, bo, cy, di])]),
      follows: notes([(cy, di)]),
    }

    expect add_show(Drill { max_stride: 1, marchers: [ann, bo, cy, di], formations: [opener] })
        .status()
      == 201
    expect add_reserve(ed).status() == 204
    expect remove(1, bo, "respace").status() == 200 and substitute(2, di, ed).status() == 200
    scene(signed_in(cy))
  })
}

// Returns the revision that a sheet is compared with, and what's marked in its one formation.
fn marks(client: TestClient, path: Str) -> (Int, Text) {
  reply = client.get(path)
  (reply.int_at("since"), reply.json_at("positions.0.changes"))
}

test "a second change leaves the first one marked" {
  after_two_changes(as_cy => {
    expect marks(as_cy, "/shows/1/sheets/{cy}") == (1, `["at","follows"]`)
    printed = as_cy.get("/shows/1/sheets/{cy}/text").body
    expect printed.contains("3, 0 (was 4, 0)") and printed.contains("Ed (was Di)")
    expect marks(admin(), "/shows/1/sheets/{ed}") == (2, `["new"]`)
  })
}

test "a sheet is compared with the last revision that was recorded, even a lower one" {
  after_two_changes(as_cy => {
    expect record(as_cy, cy, 2).status() == 204
    expect marks(as_cy, "/shows/1/sheets/{cy}") == (2, `["follows"]`)
    printed = as_cy.get("/shows/1/sheets/{cy}/text").body
    expect printed.contains("Since revision 2") and not printed.contains("(was 4, 0)")

    expect record(admin(), cy, 3).status() == 204
    kill()
    start([])
    expect marks(as_cy, "/shows/1/sheets/{cy}?since=1") == (1, `["at","follows"]`)
    expect marks(as_cy, "/shows/1/sheets/{cy}") == (3, "[]")

    expect record(as_cy, cy, 1).status() == 204
    expect marks(as_cy, "/shows/1/sheets/{cy}") == (1, `["at","follows"]`)
    expect record(as_cy, cy, 0).status() == 204
      and marks(as_cy, "/shows/1/sheets/{cy}") == (0, `["new"]`)
    expect admin().get("/shows/1").int_at("revision") == 3
  })
}

test "a record needs a sheet that the caller can read, and then a revision of that show" {
  after_two_changes(as_cy => {
    as_ann = signed_in(ann)
    for revision in [3, 4, -1] {
      expect record(as_ann, cy, revision).status() == 404
      expect record(admin(), flo, revision).status() == 404
      expect record(as_cy, cy, revision, show: 2).status() == 404
    }

    for value in ["4", "-1", "1.5", `"2"`, "null", "99999999999999999999"] {
      expect as_cy.put("/shows/1/sheets/{cy}/seen", "\{\"revision\":{value}\}").status() == 400
    }

    expect as_cy.put("/shows/1/sheets/{cy}/seen", `{}`).status() == 400
    expect record(anonymous(), cy, 3).status() == 401
    expect marks(as_cy, "/shows/1/sheets/{cy}") == (1, `["at","follows"]`)
    expect test_db.rows("select revision from seen").is_empty()
  })
}

test "records that are made at once with a change are kept, and leave that change marked" {
  after_two_changes(as_cy => {
    statuses = simulate(only: [], () => tasks.map_index(4, i => match i {
      0 => record(as_cy, cy, 2).status()
      1 => record(admin(), cy, 3).status()
      2 => record(admin(), ed, 3).status()
      else => remove(3, ann, "respace").status()
    }))

    expect statuses == [204, 204, 204, 200]
    expect marks(as_cy, "/shows/1/sheets/{cy}") is (2, `["at","follows"]`) | (3, `["at"]`)
    expect marks(admin(), "/shows/1/sheets/{ed}") == (3, "[]")
  })
}
