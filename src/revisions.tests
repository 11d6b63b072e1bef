// Scenes of a show's history, and of changes that are stale, race, are retried or meet a fault.
import sim
import tasks
import server/scenarios { becomes_true, wait }
import ./helpers {
  add_account, add_band, add_reserve, add_show, admin, as_preview, bo_in_only_gap, places_in,
  redraw, redrawing, remove, signed_in, stored_drill, substitute, with_parade, with_server,
}
import ./samples { ann, band, bo, cy, di, ed, parade, ranks_then_pairs, with_ids }

with scenarios

test "each revision has its kind, and says who made it" {
  with_server(() => {
    add_band()
    max_id = add_account("Max", "staff")
    as_max = signed_in(max_id)
    first = Drill { max_stride: 1, marchers: [ann, bo, cy, di], formations: ranks_then_pairs() }
    expect add_show(first, as_max).status() == 201 and add_reserve(ed).status() == 204
    expect remove(1, bo, "leave_gap").status() == 200
    expect as_max.post("/shows/1/additions", bo_in_only_gap).status() == 200
    expect substitute(3, bo, ed).status() == 200
    expect admin().put("/shows/1/drill", as_preview(redrawing(4, first))).status() == 200
    expect as_max.put("/shows/1/drill", redrawing(4, first)).status() == 200

    history = json.decode<List<Revision>>(admin().get("/shows/1/revisions").json_at("items"))
    expect history.map(made => made.number) == [1, 2, 3, 4, 5]
    expect history.map(made => json.encode(made.kind))
      == [`"drawn"`, `"removal"`, `"addition"`, `"substitution"`, `"drawn"`]
    expect history.map(made => made.made_by) == [max_id, 1, max_id, 1, max_id]
  })
}

test "a change to an old revision is refused" {
  with_parade(() => {
    expect redraw(1, parade()).status() == 200
    expect redraw(each(1, 3), parade()).text_at("code") == "stale_revision"
  })
}

test "of several removals at once, one is made and the others are told that they're stale" {
  with_parade(() => {
    statuses = tasks.map_index(4, i => remove(1, band[i], "respace").status())
    expect statuses.sorted() == [200, 409, 409, 409]
    expect stored_drill().marchers == [ann, bo, cy, di].filter(id => statuses[id - ann] == 409)
  })
}

test "a retry gets the first reply, even if that was lost" {
  with_parade(() => {
    arranger = admin().with_header("idempotency-key", "k")
    body = with_ids(`{"based_on":1,"student":$Bo,"repair":"respace"}`)
    _ = simulate(only: [:lost_reply], () => arranger.post("/shows/1/removals", body))
    expect arranger.post("/shows/1/removals", body).int_at("revision") == 2
    expect admin().get("/shows/1/revisions").int_at("items.size") == 2
  })
}

// Returns all that staff can read of the first show, apart from the times of its revisions.
fn whole_show() -> List<Text> {
  paths: List<Text> = [
    "",
    "/reserves",
    "/sheets/{ann}",
    "/sheets/{bo}",
    "/sheets/{cy}",
    "/sheets/{di}",
  ]
  paths.map(path => admin().get("/shows/1{path}").body)
}

// Makes a substitution under every kind of fault but those in `except`.
fn expect_whole_or_nothing(except: [sim.FaultKind]) {
  with_parade(() => {
    _ = add_reserve(ed)
    before = whole_show()
    reply = simulate(except: except, () => substitute(1, bo, ed))

    // A write goes on after its client is cut off, for up to the route's limit of 2m.
    if reply.end is not :status(_) { wait(3m) }
    expect becomes_true(5m, () => admin().get("/shows/1").end is :status(200))

    if stored_drill() == parade() {
      expect reply.end is not :status(200) and whole_show() == before
      expect admin().get("/shows/1/sheets/{ed}").status() == 404
      expect substitute(1, bo, ed).status() == 200
    }

    expect [0, 1, 2].all(i => places_in(i) == "[{ann},{ed},{cy},{di}]")
    expect admin().get("/shows/1/revisions").int_at("items.size") == 2
    expect admin().get("/shows/1/reserves").json_at("reserves") == "[]"
    expect [ann, bo, cy, di, ed].map(id => admin().get("/shows/1/sheets/{id}").int_at("revision"))
      == [1, 2, 2, 1, 2]
  })
}

// With `:disk_full`, the scene ends by repeating its writes without room. That makes it so long
// that stet leaves out some of the single faults, so it's left to the next test.
test "whatever fails, a change is saved with its sheets and reserves, or not at all" {
  set_time_limit(5m)
  expect_whole_or_nothing(except: [:disk_full])
}

// This is just for those repeats. It says `except`, since `only` would ask for a write to a file.
test "a change is answered when the server is short of disk or memory" {
  set_time_limit(5m)
  expect_whole_or_nothing(except: sim.FaultKind.all.filter(kind => kind is not :disk_full | :error))
}
