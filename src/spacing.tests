// Scenes of a drill's `min_spacing`.
import server/scenarios { Reply }
import ./drill { Drill, Line, Spacing, Student }
import ./field { Point }
import ./helpers {
  add_after, add_band, add_reserve, add_show, admin, redraw, remove, stored_drill, substitute,
  with_server,
}
import ./samples { ann, at, bo, cy, di, ed, flo, formation, rank }

with scenarios

fn opener(min_spacing: Spacing?, lines: [Line]) -> Drill {
  marchers = lines.flat_map(line => line.marchers())
  Drill { max_stride: 1, min_spacing, marchers, formations: [formation("Opener", 0, lines)] }
}

fn solo(point: Point, student: Student) -> Line {
  Line { from: point, to: point, places: [student] }
}

fn expect_too_close(reply: Reply, pairs: [Str]) {
  problems = pairs.map(
    pair => `{"formation":"Opener","fault":{"problem":"too_close","students":` + pair + `}}`
  )
  expect reply.status() == 422 and reply.json_at("problems") == "[{problems.join(",")}]"
}

test "an addition may bring marchers to the least spacing, but no closer" {
  with_server(() => {
    add_band()
    expect add_show(opener(1, [rank(0, 2, [ann, bo])])).status() == 201
    expect add_after(1, cy, ann).status() == 200
    expect_too_close(add_after(2, di, cy), ["[{ann},{cy}]", "[{cy},{di}]", "[{bo},{di}]"])
    expect admin().get("/shows/1").int_at("revision") == 2
  })
}

test "respacing can't crowd a marcher in another line, if the drill gives a spacing" {
  with_server(() => {
    add_band()
    lines = [rank(0, 12.5, [ann, bo, cy, di]), solo(at(6, 0), ed)]
    expect add_show(opener(1, lines)).status() == 201
    expect_too_close(remove(1, bo, "respace"), ["[{cy},{ed}]"])
    expect remove(1, bo, "leave_gap").status() == 200
    expect add_reserve(flo).status() == 204 and substitute(2, ed, flo).status() == 200
    expect stored_drill().min_spacing == 1

    expect redraw(3, opener(none, lines)).status() == 200
    expect remove(4, bo, "respace").status() == 200
    expect not admin().get("/shows/1").contains("min_spacing")
  })
}

test "an upload's spacing is compared exactly, and is above 0 and up to 10" {
  with_server(() => {
    add_band()
    lines = [solo(at(0, 0), ann), solo(at(0.75, 0.75), bo)]
    expect add_show(opener(1.06, lines)).status() == 201
    served = admin().get("/shows/1").json_at("drill")
    put_back = "\{\"based_on\":1,\"drill\":{served}\}"
    for value in ["0", "-1", "10.01", "1.055", "0.001", "null", "true", "1e30"] {
      expect admin().put("/shows/1/drill", put_back.replace("1.06", value)).status() == 400
    }

    expect_too_close(add_show(opener(1.07, lines)), ["[{ann},{bo}]"])
    expect_too_close(redraw(1, opener(10, lines)), ["[{ann},{bo}]"])
    expect admin().put("/shows/1/drill", put_back).status() == 200
    expect stored_drill() == opener(1.06, lines)
    expect redraw(2, opener(0.01, lines)).status() == 200
  })
}
