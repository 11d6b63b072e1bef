// What the scenes share. They run the real server beside an empty database, on a simulated network
// and clock.
import json
import server/db { Schema }
import server/scenarios { Reply, TestClient, as_user }
import server/test_db
import ./database
import ./drill { Drill, Formation, Spacing }
import ./main
import ./samples { ann, bo, cy, di, ed, names, parade, ranks_then_pairs, with_ids }

pub const admin_token: Str = "the admin's token for tests"
pub const server_settings: [Str] = ["ADMIN_TOKEN={admin_token}"]

// ## Starting a scene

pub fn with_server(scene: fn()) {
  test_db.run(main.main, database.Migrations.steps, settings: server_settings, scene: scene)
}

pub fn with_parade(scene: fn()) {
  with_server(() => {
    add_band()
    expect add_show(parade()).status() == 201
    scene()
  })
}

pub fn with_show(formations: [Formation], scene: fn(), min_spacing: Spacing? = none) {
  marchers = formations[0].spots().map(spot => spot.student)
  with_server(() => {
    add_band()
    expect add_show(Drill { max_stride: 1, min_spacing, marchers, formations }).status() == 201
    scene()
  })
}

pub fn with_new_show(scene: fn()) {
  with_show(ranks_then_pairs(), () => {
    expect add_reserve(ed).status() == 204
    scene()
  })
}

pub fn with_learned_show(scene: fn()) {
  with_new_show(() => {
    for id in [ann, bo, cy, di] { expect record(admin(), id, 1).status() == 204 }
    scene()
  })
}

// ## Accounts

pub fn with_token(name: Str, token: Str) -> TestClient {
  as_user(name).with_header("authorization", "Bearer {token}")
}

pub fn admin() -> TestClient { with_token("admin", admin_token) }

pub fn add_account(name: Str, role: Str) -> Int {
  body = json.object().text("name", name).text("role", role).finish()
  admin().post("/accounts", body).int_at("id")
}

pub fn add_student(name: Str) -> Int { add_account(name, "student") }

pub fn signed_in(id: Int) -> TestClient {
  with_token("account {id}", admin().post("/accounts/{id}/token", "").text_at("token"))
}

pub fn add_band() {
  for id, name in names { expect add_student(name) == id }
}

// ## Requests

pub fn add_show(draft: Drill, client: TestClient = admin()) -> Reply {
  client.post("/shows", json.object().put("title", "Fall").put("drill", draft).finish())
}

pub fn redrawing(based_on: Int, draft: Drill) -> Text {
  json.object().put("based_on", based_on).put("drill", draft).finish()
}

pub fn redraw(based_on: Int, draft: Drill) -> Reply {
  admin().put("/shows/1/drill", redrawing(based_on, draft))
}

pub fn remove(based_on: Int, student: Int, repair: Str) -> Reply {
  body = json.object().put("based_on", based_on).put("student", student).put("repair", repair)
  admin().post("/shows/1/removals", body.finish())
}

pub fn substitute(based_on: Int, student: Int, reserve: Int) -> Reply {
  body = json.object().put("based_on", based_on).put("student", student).put("reserve", reserve)
  admin().post("/shows/1/substitutions", body.finish())
}

pub fn add_after(based_on: Int, student: Int, neighbor: Int) -> Reply {
  body = json.object().put("based_on", based_on).put("student", student)
  admin()
    .post("/shows/1/additions", body.object("place", json.object().put("after", neighbor)).finish())
}

pub fn add_reserve(student: Int) -> Reply { admin().put("/shows/1/reserves/{student}", "") }

pub fn record(client: TestClient, student: Int, revision: Int, show: Int = 1) -> Reply {
  client.put(
    "/shows/{show}/sheets/{student}/seen",
    json.object().put("revision", revision).finish(),
  )
}

pub const remove_bo: Text = with_ids(`{"based_on":1,"student":$Bo,"repair":"auto"}`)
pub const ed_for_bo: Text = with_ids(`{"based_on":1,"student":$Bo,"reserve":$Ed}`)
pub const bo_in_only_gap: Text = with_ids(`{"based_on":2,"student":$Bo,"place":"only_gap"}`)

pub fn as_preview(body: Str, value: Str = "true") -> Text { "\{\"preview\":{value},{body[1..]}" }

// ## What is served and stored

pub fn stored_drill() -> Drill { json.decode<Drill>(admin().get("/shows/1").json_at("drill")) }

pub fn places_in(formation: Int) -> Text {
  admin().get("/shows/1").json_at("drill.formations.{formation}.lines.0.places")
}

// Returns the `changes` of each position on a sheet.
pub fn marks_on(page: Reply) -> List<Text> {
  List.filled_by(page.int_at("positions.size"), i => page.json_at("positions.{i}.changes"))
}

// Returns the body of a list of who is behind. Each entry is a student, their `since` and their
// `formations`.
pub fn listing(revision: Int, entries: [(Int, Int, Int)]) -> Text {
  behind = entries.map(((student, since, formations)) => {
    json.object()
      .put("student", student)
      .put("name", names[student])
      .put("since", since)
      .put("formations", formations)
      .finish()
  })

  "\{\"revision\":{revision},\"behind\":[{behind.join(",")}]\}"
}

// Returns every row that a preview has to leave alone.
pub fn stored_rows() -> List<List<List<Text?>>> {
  [
    test_db.rows("select * from show order by 1"),
    test_db.rows("select * from revision order by 1, 2"),
    test_db.rows("select * from sheet order by 1, 2, 3"),
    test_db.rows("select * from reserve order by 1, 2"),
    test_db.rows("select * from seen order by 1, 2"),
  ]
}
