// Scenes of what a student's sheet marks. Ann, Bo, Cy, Di, Ed and Flo are students 2 to 7.
import keys { FakeKeys }
import server/scenarios { TestClient }
import ./drill { Drill, Formation }
import ./main {
  add_band, add_reserve, add_show, admin, admin_token, remove, signed_in, substitute, with_server,
}
import ./samples { formation, notes, rank }

with scenarios

with Keys, KeyChecks =
  FakeKeys.with_keys([("DATABASE_URL", "".bytes), ("ADMIN_TOKEN", admin_token.bytes)])

// Revision 2 respaces Cy's line, and revision 3 substitutes Ed for her leader, Di.
fn after_two_changes(scene: fn(TestClient)) {
  with_server(() => {
    add_band()
    opener = Formation {
      ..formation("Opener", 0, [rank(0, 6, [2, 3, 4, 5])]),
      follows: notes([(4, 5)]),
    }

    expect add_show(Drill { max_stride: 1, marchers: [2, 3, 4, 5], formations: [opener] }).status()
      == 201
    expect add_reserve(6).status() == 204
    expect remove(1, 3, "respace").status() == 200 and substitute(2, 5, 6).status() == 200
    scene(signed_in(4))
  })
}

// Returns the revision that a sheet is compared with, and what's marked in its one formation.
fn marks(client: TestClient, path: Str) -> (Int, Text) {
  reply = client.get(path)
  (reply.int_at("since"), reply.json_at("positions.0.changes"))
}

test "a second change leaves the first one marked" {
  after_two_changes(cy => {
    expect marks(cy, "/shows/1/sheets/4") == (1, `["at","follows"]`)
    printed = cy.get("/shows/1/sheets/4/text").body
    expect printed.contains("3, 0 (was 4, 0)") and printed.contains("Ed (was Di)")
    expect marks(admin(), "/shows/1/sheets/6") == (2, `["new"]`)
  })
}
