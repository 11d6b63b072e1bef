// Scenes of what a student's sheet says.
import json
import tasks
import server/scenarios { TestClient, anonymous, kill, start }
import server/test_db
import ./drill { Drill, Formation }
import ./helpers {
  add_band, add_reserve, add_show, add_student, admin, record, remove, signed_in, substitute,
  with_parade, with_server,
}
import ./samples { ann, at, band, bo, cy, di, ed, flo, formation, notes, rank, with_ids }

with scenarios

// Revision 2 respaces Cy's line, and revision 3 substitutes Ed for her leader, Di.
fn after_two_changes(scene: fn(TestClient)) {
  with_server(() => {
    add_band()
    opener = Formation {
      ..formation("Opener", 0, [rank(0, 6, [ann, bo, cy, di])]),
      follows: notes([(cy, di)]),
    }

    expect add_show(Drill { max_stride: 1, marchers: [ann, bo, cy, di], formations: [opener] })
        .status()
      == 201
    expect add_reserve(ed).status() == 204
    expect remove(1, bo, "respace").status() == 200 and substitute(2, di, ed).status() == 200
    scene(signed_in(cy))
  })
}

// Returns the revision that a sheet is compared with, and what's marked in its one formation.
fn marks(client: TestClient, path: Str) -> (Int, Text) {
  reply = client.get(path)
  (reply.int_at("since"), reply.json_at("positions.0.changes"))
}

test "a sheet keeps its marks through later changes, and can be compared with any revision" {
  with_parade(() => {
    as_cy = signed_in(cy)
    expect as_cy.get("/shows/1/sheets/{cy}").json_at("positions.0.changes") == `["new"]`
    expect remove(1, bo, "respace").json_at("revised_sheets") == "[{bo},{cy}]"
    expect remove(2, di, "leave_gap").json_at("revised_sheets") == "[{di}]"

    revised = as_cy.get("/shows/1/sheets/{cy}")
    expect revised.int_at("revision") == 2 and revised.int_at("since") == 1
    expect revised.json_at("positions.1.changes") == `["at","follows"]`
    expect revised.json_at("positions.1.was.at") == json.encode(at(4, 4))
    expect revised.json_at("positions.1.now.at") == json.encode(at(3, 4))

    expect remove(3, ann, "leave_gap").json_at("revised_sheets") == "[{ann},{cy}]"
    marks = ["", "?since=3", "?since=1", "?since=4"].map(
      query => as_cy.get("/shows/1/sheets/{cy}{query}").json_at("positions.1.changes")
    )
    expect marks == [`["at","follows"]`, `["follows"]`, `["at","follows"]`, "[]"]
    expect as_cy.get("/shows/1/sheets/{cy}?since=5").status() == 400

    left = admin().get("/shows/1/sheets/{bo}")
    expect left.int_at("positions.size") == 0 and left.int_at("dropped.size") == 3
  })
}

test "a second change leaves the first one marked" {
  after_two_changes(as_cy => {
    expect marks(as_cy, "/shows/1/sheets/{cy}") == (1, `["at","follows"]`)
    printed = as_cy.get("/shows/1/sheets/{cy}/text").body
    expect printed.contains("3, 0 (was 4, 0)") and printed.contains("Ed (was Di)")
    expect marks(admin(), "/shows/1/sheets/{ed}") == (2, `["new"]`)
  })
}

test "a sheet is compared with the last revision that was recorded, even a lower one" {
  after_two_changes(as_cy => {
    expect record(as_cy, cy, 2).status() == 204
    expect marks(as_cy, "/shows/1/sheets/{cy}") == (2, `["follows"]`)
    printed = as_cy.get("/shows/1/sheets/{cy}/text").body
    expect printed.contains("Since revision 2") and not printed.contains("(was 4, 0)")

    expect record(admin(), cy, 3).status() == 204
    kill()
    start([])
    expect marks(as_cy, "/shows/1/sheets/{cy}?since=1") == (1, `["at","follows"]`)
    expect marks(as_cy, "/shows/1/sheets/{cy}") == (3, "[]")

    expect record(as_cy, cy, 1).status() == 204
    expect marks(as_cy, "/shows/1/sheets/{cy}") == (1, `["at","follows"]`)
    expect record(as_cy, cy, 0).status() == 204
      and marks(as_cy, "/shows/1/sheets/{cy}") == (0, `["new"]`)
    expect admin().get("/shows/1").int_at("revision") == 3
  })
}

test "a record needs a sheet that the caller can read, and then a revision of that show" {
  after_two_changes(as_cy => {
    as_ann = signed_in(ann)
    for revision in [3, 4, -1] {
      expect record(as_ann, cy, revision).status() == 404
      expect record(admin(), flo, revision).status() == 404
      expect record(as_cy, cy, revision, show: 2).status() == 404
    }

    for value in ["4", "-1", "1.5", `"2"`, "null", "99999999999999999999"] {
      expect as_cy.put("/shows/1/sheets/{cy}/seen", "\{\"revision\":{value}\}").status() == 400
    }

    expect as_cy.put("/shows/1/sheets/{cy}/seen", `{}`).status() == 400
    expect record(anonymous(), cy, 3).status() == 401
    expect marks(as_cy, "/shows/1/sheets/{cy}") == (1, `["at","follows"]`)
    expect test_db.rows("select revision from seen").is_empty()
  })
}

test "records that are made at once with a change are kept, and leave that change marked" {
  after_two_changes(as_cy => {
    statuses = simulate(only: [], () => tasks.map_index(4, i => match i {
      0 => record(as_cy, cy, 2).status()
      1 => record(admin(), cy, 3).status()
      2 => record(admin(), ed, 3).status()
      else => remove(3, ann, "respace").status()
    }))

    expect statuses == [204, 204, 204, 200]
    expect marks(as_cy, "/shows/1/sheets/{cy}") is (2, `["at","follows"]`) | (3, `["at"]`)
    expect marks(admin(), "/shows/1/sheets/{ed}") == (3, "[]")
  })
}

test "a printed sheet shows what each changed entry was" {
  with_parade(() => {
    body =
      with_ids(`{"based_on":1,"student":$Bo,"repair":"leave_gap","except":{"Ballad":"respace"}}`)
    _ = admin().post("/shows/1/removals", body)
    expect signed_in(cy).get("/shows/1/sheets/{cy}/text").body == """
      Fall: Cy, revision 2
      Since revision 1: * changed, + new, - dropped

         Set  Formation  Spot (x, y)      Counts  Steps         Follows
         1    Opener     4, 0             0       0             nobody
      *  2    Ballad     3, 4 (was 4, 4)  8       4.13 (was 4)  Ann (was Bo)
      *  3    Closer     4, 8             8       4.13 (was 4)  nobody

      """

    left = admin().get("/shows/1/sheets/{bo}/text")
    expect left.contains("No longer marching") and left.contains("-  3    Closer     dropped")
    expect admin().get("/shows/1/sheets/{ann}/text").contains("+  1    Opener")
    expect signed_in(cy).get("/shows/1/sheets/{ann}/text").status() == 404
  })
}

// Cy follows Bo, who follows Ann, and then Bo leaves. Each test gives those three accounts names of
// its own.
fn change_leader() {
  opener = Formation {
    ..formation("Opener", 0, [rank(0, 4, [ann, bo, cy])]),
    follows: notes([(bo, ann), (cy, bo)]),
  }

  expect add_show(Drill { max_stride: 1, marchers: [ann, bo, cy], formations: [opener] }).status()
    == 201
  expect remove(1, bo, "leave_gap").status() == 200
}

test "a printed sheet tells namesakes apart by their ids" {
  with_server(() => {
    for name in ["Alex", "Alex", "Cy"] { _ = add_student(name) }
    change_leader()
    printed = signed_in(cy).get("/shows/1/sheets/{cy}/text").body
    expect printed.starts_with("Fall: Cy, revision 2\n")
      and printed.contains("Alex #{ann} (was Alex #{bo})")
    expect signed_in(ann)
      .get("/shows/1/sheets/{ann}/text").body
      .starts_with("Fall: Alex #{ann}, revision 1\n")
  })
}

table Namesake | name_as_typed: Str {
  plain        | "Alex"
  lower        | "alex"
  longer       | "Alexa"
  wildcard     | "Al%"
}

// Each is an account that's added after the show, and whether it's a student's.
type Outsiders = List<(Namesake, Bool)> where it.size <= 3

test "a name is printed with its id exactly when another student has it" (
  cast: [Namesake; 3],
  outsiders: Outsiders,
) {
  with_server(() => {
    for marcher in cast { _ = add_student(marcher.name_as_typed) }
    change_leader()
    var students = cast.map(marcher => marcher)
    for (outsider, is_student) in outsiders {
      body = json.object()
        .text("name", outsider.name_as_typed)
        .text("role", if is_student { "student" } else { "staff" })
      expect admin().post("/accounts", body.finish()).status() == 201
      if is_student { students.push(outsider) }
    }

    printed_names = List.filled_by(3, i => {
      is_shared = students.count(other => other == cast[i]) > 1
      cast[i].name_as_typed + if is_shared { " #{band[i]}" } else { "" }
    })

    sheets = [ann, bo, cy].map(id => signed_in(id).get("/shows/1/sheets/{id}/text").body)
    on_top = sheets.map(printed => copy printed.cut(',').0)
    expect Set.of(on_top).size == 3  // Nobody can be handed another's sheet by its name.
    expect on_top == printed_names.map(name => "Fall: {name}")
    expect sheets[2].ends_with("  {printed_names[0]} (was {printed_names[1]})\n")
  })
}
