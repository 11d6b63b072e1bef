// Scenes of previews. Ann, Bo, Cy, Di, Ed and Flo are students 2 to 7.
import json
import tasks
import server/scenarios { Reply, TestClient, becomes_true, wait }
import ./drill { Drill }
import ./helpers {
  add_reserve, admin, as_preview, ed_for_bo, record, redrawing, remove_bo, signed_in, stored_drill,
  stored_rows, with_show,
}
import ./samples { formation, rank, ranks_then_pairs }
import ./sheet

with scenarios

fn send(client: TestClient, route: Str, body: Str) -> Reply {
  if route == "drill" {
    client.put("/shows/1/drill", body)
  } else {
    client.post("/shows/1/{route}", body)
  }
}

test "a preview shows a removal without making it" {
  with_show(ranks_then_pairs(), () => {
    expect record(admin(), 4, 1).status() == 204
    sheets = [3, 4].map(id => admin().get("/shows/1/sheets/{id}").body)
    before = stored_rows()
    preview = send(admin(), "removals", as_preview(remove_bo))
    expect preview.status() == 200 and preview.json_at("preview") == "true"
    expect preview.int_at("revision") == 2 and preview.json_at("revised_sheets") == "[3,4]"
    expect preview.json_at("chosen") == `{"A":"respace","B":"respace","C":"leave_gap"}`
    expect preview.json_at("moved") == `[{"student":4,"formations":2}]`
    expect admin().get("/shows/1/revisions").int_at("items.size") == 1 and stored_rows() == before
    expect [3, 4].map(id => admin().get("/shows/1/sheets/{id}").body) == sheets

    expect send(admin(), "removals", remove_bo).status() == 200
    expect admin().get("/shows/1").json_at("drill") == preview.json_at("drill")
    expect send(admin(), "removals", as_preview(remove_bo)).status() == 409
  })
}

test "a reserve who is only previewed stays one, and can't see the show" {
  with_show(ranks_then_pairs(), () => {
    _ = add_reserve(6)
    expect send(admin(), "substitutions", as_preview(ed_for_bo)).json_at("moved")
      == `[{"student":6,"formations":3}]`
    expect admin().get("/shows/1/reserves").json_at("reserves") == "[6]"
    ed = signed_in(6)
    expect ed.get("/shows/1/sheets/6").status() == 404
      and ed.get("/shows").int_at("items.size") == 0
  })
}

fn solo(name: Str, id: Int) -> Text {
  redrawing(1, Drill {
    max_stride: 1,
    marchers: [id],
    formations: [formation(name, 0, [rank(0, 0, [id])])],
  })
}

test "a preview gets the real request's refusal, whatever the reason" {
  with_show(ranks_then_pairs(), () => {
    ann = signed_in(2)
    cases: List<(TestClient, Text, Text, Int)> = [
      (admin(), "drill", solo("Staff", 1), 422),
      (admin(), "drill", solo("Nobody", 99), 422),
      (admin(), "drill", solo("NUL", 2).replace("NUL", `\u0000`), 400),
      (admin(), "additions", `{"based_on":1,"student":6,"place":{"gap_near":2}}`, 422),
      (admin(), "substitutions", ed_for_bo, 422),
      (admin(), "removals", remove_bo.replace("auto", "respace"), 422),
      (admin(), "removals", remove_bo.replace("auto", "shrug"), 400),
      (admin(), "removals", remove_bo.replace("1", "2"), 409),
      (ann, "removals", remove_bo, 403),
    ]

    for (client, route, body, status) in cases {
      (preview, real) = (send(client, route, as_preview(body)), send(client, route, body))
      expect real.status() == status and preview.status() == status and preview.body == real.body
    }

    expect admin().post("/shows/2/removals", as_preview(remove_bo)).status() == 404
  })
}

test "`false` makes the change, and nothing else but `true` is taken" {
  with_show(ranks_then_pairs(), () => {
    _ = add_reserve(6)
    (route, body) = each<(Str, Text)>(("substitutions", ed_for_bo), ("drill", solo("Solo", 2)))
    for value in ["null", "1", `"true"`] {
      expect send(admin(), route, as_preview(body, value)).status() == 400
    }

    saved = send(admin(), route, as_preview(body, "false"))
    expect saved.status() == 200 and saved.body.ends_with("]\}") and not saved.contains("moved")
    expect not stored_drill().marchers.has(3)
  })
}

test "a preview doesn't use up its idempotency key, and is never replayed" {
  with_show(ranks_then_pairs(), () => {
    (first, second) =
      (admin().with_header("idempotency-key", "a"), admin().with_header("idempotency-key", "b"))
    for client in [first, first, second] {
      expect send(client, "removals", as_preview(remove_bo)).status() == 200
    }

    expect send(first, "removals", remove_bo).int_at("revision") == 2
    expect send(second, "removals", as_preview(remove_bo)).text_at("code") == "stale_revision"
    expect send(first, "removals", as_preview(remove_bo)).text_at("code") == "key_reused"
  })
}

test "`moved` matches formations by name, and counts only spots" {
  with_show(ranks_then_pairs(), () => {
    var draft = stored_drill()
    draft.formations.reverse()
    for edit each_one in draft.formations { each_one.counts = 20 }
    draft.formations.remove(1)
    preview = send(admin(), "drill", as_preview(redrawing(1, draft)))
    expect preview.json_at("moved") == "[]" and preview.json_at("revised_sheets") == "[2,3,4,5]"

    draft.formations[0].name = "Renamed"
    draft.formations[1].lines[0].places = [5, 3, 4, 2]
    expect json.decode<List<sheet.Moved>>(
      send(admin(), "drill", as_preview(redrawing(1, draft))).json_at("moved")
    ).map(entry => (entry.student, entry.formations)) == [(2, 2), (3, 1), (4, 1), (5, 2)]
  })
}

test "previews that race with a change neither stop it nor show in it" {
  with_show(ranks_then_pairs(), () => {
    _ = add_reserve(6)
    replies = simulate(only: [], () => tasks.map_index(3, i => {
      if i == 1 {
        send(admin(), "removals", remove_bo)
      } else {
        send(admin(), "substitutions", as_preview(ed_for_bo))
      }
    }))

    expect replies[1].int_at("revision") == 2 and stored_drill().marchers == [2, 4, 5]
    for preview in [replies[0], replies[2]] {
      expect preview.status() == 409 or preview.json_at("drill.marchers") == "[2,6,4,5]"
    }

    expect admin().get("/shows/1/reserves").json_at("reserves") == "[6]"
    expect admin().get("/shows/1/sheets/6").status() == 404
  })
}

test "whatever fails, a preview leaves nothing behind" {
  set_time_limit(5m)
  with_show(ranks_then_pairs(), () => {
    _ = add_reserve(6)
    before = stored_rows()
    reply = simulate(() => send(admin(), "substitutions", as_preview(ed_for_bo)))

    // A write goes on after its client is cut off, for up to the route's limit of 2m.
    if reply.end is not :status(_) { wait(3m) }
    expect becomes_true(5m, () => admin().get("/shows/1").end is :status(200))
    expect stored_rows() == before
  })
}
