// Scenes of a show's reserves.
import tasks
import server/scenarios
import ./access { admin_id }
import ./helpers {
  add_after, admin, places_in, stored_drill, substitute, with_new_show, with_parade,
}
import ./samples { ann, bo, cy, di, ed, flo, with_ids }

with scenarios

test "a reserve is a student who isn't marching" {
  with_parade(() => {
    expect [ed, ed, flo, ann, admin_id, 99].map(id => helpers.add_reserve(id).status())
      == [204, 204, 204, 409, 422, 422]
    expect admin().delete("/shows/1/reserves/{flo}").status() == 204
    expect admin().delete("/shows/1/reserves/{flo}").status() == 404
    expect admin().get("/shows/1/reserves").json_at("reserves") == "[{ed}]"
    expect admin().put("/shows/2/reserves/{ed}", "").status() == 404
  })
}

test "a reserve can be substituted once, and whoever left isn't a reserve" {
  with_parade(() => {
    expect substitute(1, bo, ed).text_at("problems.0.fault.problem") == "not_a_reserve"
    _ = helpers.add_reserve(ed)
    expect substitute(1, flo, ed).text_at("problems.0.fault.problem") == "not_marching"
    expect substitute(1, bo, ed).status() == 200 and places_in(2) == "[{ann},{ed},{cy},{di}]"
    expect admin().get("/shows/1/reserves").json_at("reserves") == "[]"
    expect substitute(2, cy, ed).status() == 422 and substitute(2, cy, bo).status() == 422
  })
}

test "a student who is made a reserve and a marcher at once ends up only marching" {
  with_parade(() => {
    statuses = simulate(only: [], () => tasks.map_index(3, i => {
      reply = if i == 1 { add_after(1, ed, bo) } else { helpers.add_reserve(ed) }
      reply.status()
    }))

    expect statuses[1] == 200 and [statuses[0], statuses[2]].all(status => status is 204 | 409)
    expect stored_drill().marchers.has(ed)
    expect admin().get("/shows/1/reserves").json_at("reserves") == "[]"
  })
}

test "a reserve who is substituted and released at once is only one of those" {
  with_parade(() => {
    _ = helpers.add_reserve(ed)
    statuses = simulate(only: [], () => tasks.map_index(2, i => {
      reply = if i == 0 { substitute(1, bo, ed) } else { admin().delete("/shows/1/reserves/{ed}") }
      reply.status()
    }))

    expect statuses == if stored_drill().marchers.has(ed) { [200, 404] } else { [422, 204] }
    expect admin().get("/shows/1/reserves").json_at("reserves") == "[]"
  })
}

test "a substitution needs a show, then its latest revision, then a marcher, then a reserve" {
  with_new_show(() => {
    ann_for_ed = with_ids(`{"based_on":2,"student":$Ed,"reserve":$Ann}`)
    expect admin().post("/shows/2/substitutions", ann_for_ed).status() == 404
    stale = admin().post("/shows/1/substitutions", ann_for_ed)
    expect stale.status() == 409 and stale.text_at("code") == "stale_revision"
    expect substitute(1, ed, ann).text_at("problems.0.fault.problem") == "not_marching"
    expect substitute(1, bo, ann).text_at("problems.0.fault.problem") == "not_a_reserve"
  })
}
