// Scenes of removals and additions that leave nothing to the service.
import json
import server/scenarios
import ./access { admin_id }
import ./drill { Drill }
import ./helpers {
  add_after, add_band, add_reserve, add_show, admin, places_in, redraw, stored_drill, with_parade,
  with_server,
}
import ./samples { ann, at, bo, cy, di, ed, formation, gap, notes, parade, rank, with_ids }

with scenarios

test "a removal repairs each formation in the way that's asked" {
  with_parade(() => {
    body =
      with_ids(`{"based_on":1,"student":$Bo,"repair":"respace","except":{"Closer":"leave_gap"}}`)
    expect admin().post("/shows/1/removals", body).int_at("revision") == 2
    expect places_in(0) == "[{ann},{cy},{di}]"
      and places_in(1) == "[{ann},{cy},{di}]"
      and places_in(2) == "[{ann},null,{cy},{di}]"
    expect stored_drill().formations[1].follows == notes([(cy, ann), (di, cy)])
    expect helpers.remove(2, bo, "respace").text_at("problems.0.fault.problem") == "not_marching"
    expect helpers.remove(2, ann, "shrug").status() == 400
  })
}

test "a respacing that's refused changes nothing" {
  with_parade(() => {
    tight = Drill { ..parade(), max_stride: 0.5 }
    expect redraw(1, tight).status() == 200

    body =
      with_ids(`{"based_on":2,"student":$Ann,"repair":"leave_gap","except":{"Ballad":"respace"}}`)
    refused = admin().post("/shows/1/removals", body)
    expect refused.status() == 422 and refused.int_at("problems.size") == 4
    expect refused.text_at("problems.0.formation") == "Ballad"
    expect refused.text_at("problems.3.formation") == "Closer"
    expect stored_drill() == tight and admin().get("/shows/1").int_at("revision") == 2
  })
}

test "a student is added in a gap or beside a marcher, and stops being a reserve" {
  with_parade(() => {
    _ = add_reserve(ed)
    _ = helpers.remove(1, bo, "leave_gap")
    place = with_ids(
      `"place":"only_gap","except":{"Ballad":{"gap_at":{"x":2,"y":4}},"Closer":{"after":$Cy}}}`
    )
    replies = [admin_id, ed].map(id => {
      admin().post("/shows/1/additions", "\{\"based_on\":2,\"student\":{id},{place}")
    })

    expect replies[0].text_at("code") == "not_a_student" and replies[1].status() == 200
    expect [0, 1, 2].map(i => places_in(i))
      == ["[{ann},{ed},{cy},{di}]", "[{ann},{ed},{cy},{di}]", "[{ann},{cy},{ed},{di}]"]
    expect admin().get("/shows/1/reserves").json_at("reserves") == "[]"
  })
}

test "an addition can name its gap in each of 200 formations, in any language" {
  with_server(() => {
    add_band()
    formations = List.filled_by(200, i => {
      formation("行".repeat(97) + i.zero_pad(3), 8, [rank(100, 300, [ann, gap, gap, bo])])
    })

    expect add_show(Drill { max_stride: 1, marchers: [ann, bo], formations }).status() == 201
    except =
      Map.of(formations, formation => { (formation.name, changes.Placement.gap_at(at(200, 100))) })

    body = json.object().put("based_on", 1).put("student", cy).put("place", "only_gap")
    expect admin().post("/shows/1/additions", body.put("except", except).finish()).status() == 200
    expect places_in(199) == "[{ann},null,{cy},{bo}]"
  })
}

test "an addition can't make a drill that's too large to upload again" {
  with_server(() => {
    add_band()
    gaps = List.filled(998, gap)
    lines = [rank(0, 6, [ann, bo, cy]), rank(2, 999, gaps), rank(4, 999, gaps)]
    formations = [formation("Sparse", 0, lines)]
    expect add_show(Drill { max_stride: 1, marchers: [ann, bo, cy], formations }).status() == 201

    // That's 1,999 places, so there's room for one more.
    expect add_after(1, di, ann).status() == 200
    refused = add_after(2, ed, ann)
    expect redraw(admin().get("/shows/1").int_at("revision"), stored_drill()).status() == 200
    expect refused.json_at("problems")
      == `[{"formation":"Sparse","fault":{"problem":"too_many_places"}}]`

    in_gap = with_ids(`{"based_on":3,"student":$Ed,"place":{"gap_at":{"x":0,"y":2}}}`)
    expect admin().post("/shows/1/additions", in_gap).status() == 200
  })
}
