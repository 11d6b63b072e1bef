// The routes by which staff change who marches in a show.
import format
import json { Json }
import server/db { Tx }
import server/http { Staff }
import server/verbs { Verbs }
import ./changes { Removal }
import ./revisions { Saved }

pub fn add_routes(edit router: http.Router<Text>) {
  router.change("POST /shows/:id/removals", remove)
}

// A change, and the revision that its author was looking at.
data Order<T> { based_on: Int, change: format.Flat<T> }
Order<T: Json> is Json

fn remove(staff: Staff<Text>, edit tx: Tx, id: Int, order: Order<Removal>) -> Saved {
  revisions.revise(edit tx, staff, id, order.based_on, :removal, draft => {
    changes.remove(edit draft, order.change.value)
  })
}
