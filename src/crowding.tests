// Scenes of a slow change among other writes.
import tasks
import server/scenarios { Reply, set_peer }
import ./helpers {
  add_after, add_reserve, add_show, admin, record, redraw, remove, remove_bo, substitute,
  with_parade,
}
import ./samples { band, bo, ed, flo, parade }

with scenarios

type Change = store | redraw | remove | substitute | add

fn make(change: Change) -> Reply {
  var slower = parade()
  for edit formation in slower.formations { formation.counts += 1 }
  match change {
    :store => add_show(slower)
    :redraw => redraw(1, slower)
    :remove => remove(1, bo, "auto")
    :substitute => substitute(1, bo, ed)
    :add => add_after(1, ed, bo)
  }
}

// None of these has a reason to be refused, in any order.
type Write = edit_other_show | add_show | add_account | issue_token | record | add_reserve

fn send(write: Write, second: Int) -> Reply {
  marcher = band[second % 4]
  match write {
    :edit_other_show => admin().post("/shows/{2 + second}/removals", remove_bo)
    :add_show => add_show(parade())
    :add_account => admin().post("/accounts", `{"name":"Gil","role":"student"}`)
    :issue_token => admin().post("/accounts/{marcher}/token", "")
    :record => record(admin(), marcher, second % 2)
    :add_reserve => add_reserve(flo)
  }
}

const seconds = 20

// A slow database stands in for a large drill, so that a change takes up to 5 s by itself.
test "a slow change isn't held back by a write each second, and nor is any of them refused" {
  set_time_limit(5m)
  (change, write) = (each(Change.all), each(Write.all))
  with_parade(() => {
    expect add_reserve(ed).status() == 204
    for _ in 0..seconds { expect add_show(parade()).status() == 201 }
    set_peer("sql", :slow(300ms))

    started = Clock.monotonic()
    (took, statuses) = tasks.all(
      () => {
        expect make(change).status() < 300
        Clock.monotonic() - started
      },
      () => tasks.map_index(seconds, second => {
        _ = tasks.sleep(1s * second)
        send(write, second).status()
      }),
    )

    expect took < 10s and statuses.all(status => status < 300)
  })
}
