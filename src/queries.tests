// Scenes of requests that have a query.
import json
import server/scenarios { anonymous, served_routes }
import server/test_db
import ./helpers {
  admin, as_preview, ed_for_bo, listing, redrawing, remove_bo, signed_in, stored_drill, stored_rows,
  with_new_show,
}
import ./samples { ann, bo, cy, di, ed, flo, with_ids }

with scenarios

const add_ed: Text = with_ids(`{"based_on":1,"student":$Ed,"place":{"after":$Bo}}`)

test "a change that has a query is refused, and told where `preview` goes" {
  with_new_show(() => {
    for query in ["preview=true", "dry_run=1"] {
      for refused in [
        admin().post("/shows/1/removals?{query}", remove_bo),
        admin().post("/shows/1/substitutions?{query}", ed_for_bo),
        admin().post("/shows/1/additions?{query}", add_ed),
        admin().put("/shows/1/drill?{query}", redrawing(1, stored_drill())),
      ] {
        expect refused.status() == 400
        expect refused.text_at("error").contains("`preview` goes in the body")
      }
    }

    expect admin().get("/shows/1").int_at("revision") == 1
    expect admin().get("/shows/1/reserves").json_at("reserves") == "[{ed}]"
    expect admin().post("/shows/1/removals", as_preview(remove_bo)).status() == 200
  })
}

test "records, reserves and tokens take no query either, and a read ignores one" {
  with_new_show(() => {
    expect admin().put("/shows/1/sheets/{cy}/seen?preview=true", `{"revision":1}`).status() == 400
    expect admin().get("/shows/1/behind").body
      == listing(1, [(ann, 0, 3), (bo, 0, 3), (cy, 0, 3), (di, 0, 3)])
    expect admin().delete("/shows/1/reserves/{ed}?preview=true").status() == 400
    expect admin().get("/shows/1/reserves").json_at("reserves") == "[{ed}]"

    as_cy = signed_in(cy)
    expect admin().post("/accounts/{cy}/token?x=1", "").status() == 400
    expect as_cy.get("/shows/1/sheets/{cy}?x=1").status() == 200
    expect anonymous().post("/shows/1/removals?preview=true", remove_bo).status() == 401
    expect as_cy.post("/shows/1/removals?preview=true", remove_bo).status() == 403
  })
}

// Returns a path and a body with which staff can use the route. A new route has to be added here.
fn working_request(method: Str, route: Str) -> (Text, Text) {
  student = match method {
    "PUT" => if route.ends_with("/seen") { cy } else { flo }
    else => ed
  }

  body: Text = match route {
    "/accounts" => `{"name":"Gil","role":"student"}`
    "/accounts/:id/token" => return ("/accounts/{di}/token", "")
    "/shows" => json.object().put("title", "Spring").put("drill", stored_drill()).finish()
    "/shows/:id/drill" => redrawing(1, stored_drill())
    "/shows/:id/removals" => remove_bo
    "/shows/:id/substitutions" => ed_for_bo
    "/shows/:id/additions" => add_ed
    "/shows/:id/reserves/:student" => ""
    "/shows/:id/sheets/:student/seen" => `{"revision":1}`
    else => panic("{method} {route} needs a request here")
  }

  (route.replace(":id", "1").replace(":student", "{student}"), body)
}

fn all_rows() -> List<List<List<Text?>>> {
  stored_rows() + [test_db.rows("select account::text from account order by id")]
}

fn writes() -> List<(Text, Text)> {
  served_routes().filter(((method, _)) => method is not "GET" | "HEAD")
}

type Word = Text where it.size <= 20
type Pairs = List<(Word, Word?)> where it.size <= 3

test "no write that has a query changes anything, whoever sends it" (pairs: Pairs) {
  set_time_limit(5m)
  query = pairs
    .map(((name, value)) => {
      if value is some(word) {
        "{name.percent_encode()}={word.percent_encode()}"
      } else {
        name.percent_encode()
      }
    })
    .join("&")

  with_new_show(() => {
    as_cy = signed_in(cy)
    before = all_rows()
    for (method, route) in writes() {
      (path, body) = working_request(method, route)
      expect [admin(), as_cy, anonymous()].map(
        client => client.call(method, "{path}?{query}", body).status()
      ) == [400, if route.ends_with("/seen") { 400 } else { 403 }, 401]
    }

    expect all_rows() == before
  })
}

test "a query doesn't use up an idempotency key, and is refused under one that's been used" {
  with_new_show(() => {
    (method, route) = each(writes())
    (path, body) = working_request(method, route)
    staff = admin().with_header("idempotency-key", "k")
    before = all_rows()
    expect staff.call(method, "{path}?x=1", body).status() == 400
    expect staff.call(method, path, body).status() < 300 and all_rows() != before
    expect staff.call(method, "{path}?x=1", body).status() == 400
  })
}

test "a write that has a query gets 400 even if its path names nothing" {
  with_new_show(() => {
    path = each("/shows/9/removals", "/shows/x/removals", "/shows/1/behind", "/nowhere")
    expect admin().post(path, remove_bo).status() is 404 | 405
    expect admin().post("{path}?x=1", remove_bo).status() == 400
  })
}
