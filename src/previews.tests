// Scenes of previews.
import json
import tasks
import server/scenarios { Reply, TestClient, becomes_true, wait }
import ./access { admin_id }
import ./drill { Drill }
import ./helpers {
  add_reserve, admin, as_preview, ed_for_bo, marks_on, record, redrawing, remove_bo, signed_in,
  stored_drill, stored_rows, with_new_show, with_show,
}
import ./samples { ann, bo, cy, di, ed, formation, rank, ranks_then_pairs, with_ids }

with scenarios

fn send(client: TestClient, route: Str, body: Str) -> Reply {
  if route == "drill" {
    client.put("/shows/1/drill", body)
  } else {
    client.post("/shows/1/{route}", body)
  }
}

test "a preview shows a removal without making it" {
  with_show(ranks_then_pairs(), () => {
    expect record(admin(), cy, 1).status() == 204
    sheets = [bo, cy].map(id => admin().get("/shows/1/sheets/{id}").body)
    before = stored_rows()
    preview = send(admin(), "removals", as_preview(remove_bo))
    expect preview.status() == 200 and preview.json_at("preview") == "true"
    expect preview.int_at("revision") == 2 and preview.json_at("revised_sheets") == "[{bo},{cy}]"
    expect preview.json_at("chosen") == `{"A":"respace","B":"respace","C":"leave_gap"}`
    expect preview.json_at("moved") == with_ids(`[{"student":$Cy,"formations":2}]`)
    expect admin().get("/shows/1/revisions").int_at("items.size") == 1 and stored_rows() == before
    expect [bo, cy].map(id => admin().get("/shows/1/sheets/{id}").body) == sheets

    expect send(admin(), "removals", remove_bo).status() == 200
    expect admin().get("/shows/1").json_at("drill") == preview.json_at("drill")
    expect send(admin(), "removals", as_preview(remove_bo)).status() == 409
  })
}

test "a reserve who is only previewed stays one, and can't see the show" {
  with_show(ranks_then_pairs(), () => {
    _ = add_reserve(ed)
    expect send(admin(), "substitutions", as_preview(ed_for_bo)).json_at("moved")
      == with_ids(`[{"student":$Ed,"formations":3}]`)
    expect admin().get("/shows/1/reserves").json_at("reserves") == "[{ed}]"
    as_ed = signed_in(ed)
    expect as_ed.get("/shows/1/sheets/{ed}").status() == 404
      and as_ed.get("/shows").int_at("items.size") == 0
  })
}

fn solo(name: Str, id: Int) -> Text {
  redrawing(1, Drill {
    max_stride: 1,
    marchers: [id],
    formations: [formation(name, 0, [rank(0, 0, [id])])],
  })
}

test "a preview gets the real request's refusal, whatever the reason" {
  with_show(ranks_then_pairs(), () => {
    as_ann = signed_in(ann)
    ed_near_ann = with_ids(`{"based_on":1,"student":$Ed,"place":{"gap_near":$Ann}}`)
    cases: List<(TestClient, Text, Text, Int)> = [
      (admin(), "drill", solo("Staff", admin_id), 422),
      (admin(), "drill", solo("Nobody", 99), 422),
      (admin(), "drill", solo("NUL", ann).replace("NUL", `\u0000`), 400),
      (admin(), "additions", ed_near_ann, 422),
      (admin(), "substitutions", ed_for_bo, 422),
      (admin(), "removals", remove_bo.replace("auto", "respace"), 422),
      (admin(), "removals", remove_bo.replace("auto", "shrug"), 400),
      (admin(), "removals", remove_bo.replace("1", "2"), 409),
      (as_ann, "removals", remove_bo, 403),
    ]

    for (client, route, body, status) in cases {
      (preview, real) = (send(client, route, as_preview(body)), send(client, route, body))
      expect real.status() == status and preview.status() == status and preview.body == real.body
    }

    expect admin().post("/shows/2/removals", as_preview(remove_bo)).status() == 404
  })
}

test "`false` makes the change, and nothing else but `true` is taken" {
  with_show(ranks_then_pairs(), () => {
    _ = add_reserve(ed)
    (route, body) = each<(Str, Text)>(("substitutions", ed_for_bo), ("drill", solo("Solo", ann)))
    for value in ["null", "1", `"true"`] {
      expect send(admin(), route, as_preview(body, value)).status() == 400
    }

    saved = send(admin(), route, as_preview(body, "false"))
    expect saved.status() == 200 and saved.body.ends_with("]\}") and not saved.contains("moved")
    expect not stored_drill().marchers.has(bo)
  })
}

test "a preview doesn't use up its idempotency key, and is never replayed" {
  with_show(ranks_then_pairs(), () => {
    (first, second) =
      (admin().with_header("idempotency-key", "a"), admin().with_header("idempotency-key", "b"))
    for client in [first, first, second] {
      expect send(client, "removals", as_preview(remove_bo)).status() == 200
    }

    expect send(first, "removals", remove_bo).int_at("revision") == 2
    expect send(second, "removals", as_preview(remove_bo)).text_at("code") == "stale_revision"
    expect send(first, "removals", as_preview(remove_bo)).text_at("code") == "key_reused"
  })
}

test "`moved` matches formations by name, and counts only spots" {
  with_show(ranks_then_pairs(), () => {
    var draft = stored_drill()
    draft.formations.reverse()
    for edit each_one in draft.formations { each_one.counts = 20 }
    draft.formations.remove(1)
    preview = send(admin(), "drill", as_preview(redrawing(1, draft)))
    expect preview.json_at("moved") == "[]"
      and preview.json_at("revised_sheets") == "[{ann},{bo},{cy},{di}]"

    draft.formations[0].name = "Renamed"
    draft.formations[1].lines[0].places = [di, bo, cy, ann]
    expect json.decode<List<Moved>>(
      send(admin(), "drill", as_preview(redrawing(1, draft))).json_at("moved")
    ).map(entry => (entry.student, entry.formations)) == [(ann, 2), (bo, 1), (cy, 1), (di, 2)]
  })
}

test "previews that race with a change neither stop it nor show in it" {
  with_show(ranks_then_pairs(), () => {
    _ = add_reserve(ed)
    replies = simulate(only: [], () => tasks.map_index(3, i => {
      if i == 1 {
        send(admin(), "removals", remove_bo)
      } else {
        send(admin(), "substitutions", as_preview(ed_for_bo))
      }
    }))

    expect replies[1].int_at("revision") == 2 and stored_drill().marchers == [ann, cy, di]
    for preview in [replies[0], replies[2]] {
      expect preview.status() == 409
        or preview.json_at("drill.marchers") == "[{ann},{ed},{cy},{di}]"
    }

    expect admin().get("/shows/1/reserves").json_at("reserves") == "[{ed}]"
    expect admin().get("/shows/1/sheets/{ed}").status() == 404
  })
}

test "whatever fails, a preview leaves nothing behind" {
  set_time_limit(5m)
  with_show(ranks_then_pairs(), () => {
    _ = add_reserve(ed)
    before = stored_rows()
    reply = simulate(() => send(admin(), "substitutions", as_preview(ed_for_bo)))

    // A write goes on after its client is cut off, for up to the route's limit of 2m.
    if reply.end is not :status(_) { wait(3m) }
    expect becomes_true(5m, () => admin().get("/shows/1").end is :status(200))
    expect stored_rows() == before
  })
}

test "replacing a drill with itself makes a revision, but no new sheet" {
  with_new_show(() => {
    same = redrawing(1, stored_drill())
    preview = send(admin(), "drill", as_preview(same))
    expect preview.int_at("revision") == 2
    expect preview.json_at("revised_sheets") == "[]" and preview.json_at("moved") == "[]"

    expect send(admin(), "drill", same).status() == 200
    expect admin().get("/shows/1").int_at("revision") == 2
    cy_sheet = admin().get("/shows/1/sheets/{cy}")
    expect cy_sheet.int_at("revision") == 1 and cy_sheet.int_at("since") == 0
    expect marks_on(cy_sheet) == [`["new"]`, `["new"]`, `["new"]`]
  })
}
