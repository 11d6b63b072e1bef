// Each test plays a scene twice, with a difference in one student's sheet or record, and compares
// every reply that the other students can get.
import server/scenarios { TestClient, anonymous }
import server/two_worlds { Worlds }
import ./drill { Drill }
import ./helpers { add_reserve, add_show, parade, record, redraw, remove, signed_in, with_parade }
import ./samples { formation, notes, rank }

with scenarios

// Di is student 5. Ann (2) and Cy (4) march with her, Bo (3) has left, Ed (6) is in reserve, and
// Flo (7) has nothing to do with the show, which is then at revision 2.
fn others_than_di(edit worlds: Worlds) -> List<TestClient> {
  expect remove(1, 3, "leave_gap").status() == 200 and add_reserve(6).status() == 204
  for since in ["", "?since=0", "?since=2", "?since=3", "?since=4"] {
    worlds.also_get([
      "/shows/1/sheets/5{since}",
      "/shows/1/sheets/5/text{since}",
      "/shows/2/sheets/5{since}",
    ])
  }

  [2, 3, 4, 6, 7].map(id => signed_in(id)) + [anonymous()]
}

fn without_bo() -> Drill {
  var draft = Drill { ..parade(), marchers: [2, 4, 5] }
  for edit each_one in draft.formations { each_one.lines[0].places[1] = none }
  draft.formations[1].follows = notes([(4, 2), (5, 4)])
  draft
}

test "nobody else can tell whether Di has a new spot and a new leader" {
  set_time_limit(5m)
  var moved = without_bo()
  moved.formations[1].lines = [rank(4, 6, [2, 0, 4, 0]), rank(5, 0, [5])]
  moved.formations[1].follows = notes([(4, 2), (5, 2)])
  two_worlds.run(with_parade, worlds => {
    outsiders = others_than_di(edit worlds)
    saved = worlds.secretly_either(
      owner: signed_in(5),
      outsiders,
      () => redraw(2, moved),
      () => redraw(2, without_bo()),
    )
    expect saved.status() == 200
  })
}

test "nobody else can tell whether Di still marches" {
  set_time_limit(5m)
  two_worlds.run(with_parade, worlds => {
    outsiders = others_than_di(edit worlds)
    saved = worlds.secretly_either(
      owner: signed_in(5),
      outsiders,
      () => remove(2, 5, "leave_gap"),
      () => redraw(2, without_bo()),
    )
    expect saved.status() == 200
  })
}

test "nobody else can tell that Di has a sheet in another show" {
  set_time_limit(5m)
  solo = Drill {
    max_stride: 1,
    marchers: [5],
    formations: [formation("Solo", 0, [rank(0, 0, [5])])],
  }

  two_worlds.run(with_parade, worlds => {
    outsiders = others_than_di(edit worlds)
    expect worlds.secretly(owner: signed_in(5), outsiders, () => add_show(solo)).status() == 201
  })
}

test "nobody else can tell which revision Di has learned" {
  set_time_limit(5m)
  two_worlds.run(with_parade, worlds => {
    (outsiders, di) = (others_than_di(edit worlds), signed_in(5))
    expect worlds.secretly(owner: di, outsiders, () => record(di, 5, 2)).status() == 204
  })
}
