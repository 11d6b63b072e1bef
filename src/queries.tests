// Scenes of requests that have a query. Ann, Bo, Cy, Di, Ed and Flo are students 2 to 7.
import json
import keys { FakeKeys }
import server/scenarios { anonymous }
import ./behind { listing }
import ./choices { ranks_then_pairs, with_show }
import ./main { add_reserve, admin, admin_token, signed_in, stored_drill }
import ./previews { as_preview }

with scenarios

with Keys, KeyChecks =
  FakeKeys.with_keys([("DATABASE_URL", "".bytes), ("ADMIN_TOKEN", admin_token.bytes)])

const remove_bo: Str = `{"based_on":1,"student":3,"repair":"auto"}`
const ed_for_bo: Str = `{"based_on":1,"student":3,"reserve":6}`
const add_ed: Str = `{"based_on":1,"student":6,"place":{"after":3}}`

fn redrawing() -> Text {
  json.object().put("based_on", 1).put("drill", stored_drill()).finish()
}

fn with_reserve(scene: fn()) {
  with_show(ranks_then_pairs(), () => {
    expect add_reserve(6).status() == 204
    scene()
  })
}

test "a change that has a query is refused, and told where `preview` goes" {
  with_reserve(() => {
    for query in ["preview=true", "dry_run=1"] {
      for refused in [
        admin().post("/shows/1/removals?{query}", remove_bo),
        admin().post("/shows/1/substitutions?{query}", ed_for_bo),
        admin().post("/shows/1/additions?{query}", add_ed),
        admin().put("/shows/1/drill?{query}", redrawing()),
      ] {
        expect refused.status() == 400
        expect refused.text_at("error").contains("`preview` goes in the body")
      }
    }

    expect admin().get("/shows/1").int_at("revision") == 1
    expect admin().get("/shows/1/reserves").json_at("reserves") == "[6]"
    expect admin().post("/shows/1/removals", as_preview(remove_bo)).status() == 200
  })
}

test "records, reserves and tokens take no query either, and a read ignores one" {
  with_reserve(() => {
    expect admin().put("/shows/1/sheets/4/seen?preview=true", `{"revision":1}`).status() == 400
    expect admin().get("/shows/1/behind").body
      == listing(1, [(2, 0, 3), (3, 0, 3), (4, 0, 3), (5, 0, 3)])
    expect admin().delete("/shows/1/reserves/6?preview=true").status() == 400
    expect admin().get("/shows/1/reserves").json_at("reserves") == "[6]"

    cy = signed_in(4)
    expect admin().post("/accounts/4/token?x=1", "").status() == 400
    expect cy.get("/shows/1/sheets/4?x=1").status() == 200
    expect anonymous().post("/shows/1/removals?preview=true", remove_bo).status() == 401
    expect cy.post("/shows/1/removals?preview=true", remove_bo).status() == 403
  })
}
