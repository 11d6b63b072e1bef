// Each test plays a scene twice, with a difference in one student's sheet or record, and compares
// every reply that the other students can get.
import server/scenarios { TestClient, anonymous }
import server/two_worlds { Worlds }
import ./drill { Drill }
import ./helpers { add_reserve, add_show, record, redraw, remove, signed_in, with_parade }
import ./samples { ann, bo, cy, di, ed, flo, formation, gap, notes, parade, rank }

with scenarios

// Ann and Cy march with Di, Bo has left, Ed is in reserve, and Flo has nothing to do with the show,
// which is then at revision 2.
fn others_than_di(edit worlds: Worlds) -> List<TestClient> {
  expect remove(1, bo, "leave_gap").status() == 200 and add_reserve(ed).status() == 204
  for since in ["", "?since=0", "?since=2", "?since=3", "?since=4"] {
    worlds.also_get([
      "/shows/1/sheets/{di}{since}",
      "/shows/1/sheets/{di}/text{since}",
      "/shows/2/sheets/{di}{since}",
    ])
  }

  [ann, bo, cy, ed, flo].map(id => signed_in(id)) + [anonymous()]
}

fn without_bo() -> Drill {
  var draft = Drill { ..parade(), marchers: [ann, cy, di] }
  for edit each_one in draft.formations { each_one.lines[0].places[1] = none }
  draft.formations[1].follows = notes([(cy, ann), (di, cy)])
  draft
}

test "nobody else can tell whether Di has a new spot and a new leader" {
  set_time_limit(5m)
  var moved = without_bo()
  moved.formations[1].lines = [rank(4, 6, [ann, gap, cy, gap]), rank(5, 0, [di])]
  moved.formations[1].follows = notes([(cy, ann), (di, ann)])
  two_worlds.run(with_parade, worlds => {
    outsiders = others_than_di(edit worlds)
    saved = worlds.secretly_either(
      owner: signed_in(di),
      outsiders,
      () => redraw(2, moved),
      () => redraw(2, without_bo()),
    )
    expect saved.status() == 200
  })
}

test "nobody else can tell whether Di still marches" {
  set_time_limit(5m)
  two_worlds.run(with_parade, worlds => {
    outsiders = others_than_di(edit worlds)
    saved = worlds.secretly_either(
      owner: signed_in(di),
      outsiders,
      () => remove(2, di, "leave_gap"),
      () => redraw(2, without_bo()),
    )
    expect saved.status() == 200
  })
}

test "nobody else can tell that Di has a sheet in another show" {
  set_time_limit(5m)
  solo = Drill {
    max_stride: 1,
    marchers: [di],
    formations: [formation("Solo", 0, [rank(0, 0, [di])])],
  }

  two_worlds.run(with_parade, worlds => {
    outsiders = others_than_di(edit worlds)
    expect worlds.secretly(owner: signed_in(di), outsiders, () => add_show(solo)).status() == 201
  })
}

test "nobody else can tell which revision Di has learned" {
  set_time_limit(5m)
  two_worlds.run(with_parade, worlds => {
    (outsiders, as_di) = (others_than_di(edit worlds), signed_in(di))
    expect worlds.secretly(owner: as_di, outsiders, () => record(as_di, di, 2)).status() == 204
  })
}
