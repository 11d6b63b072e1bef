// The routes by which staff change who marches in a show.
import format
import json { Json }
import server/db { Tx }
import server/http { Staff }
import server/row_ids
import server/verbs { Verbs }
import ./changes { Placement, Repair, Substitution }
import ./drill { Name }
import ./planning { AskedAddition, AskedRemoval }
import ./reserves
import ./revisions { Saved }

pub fn add_routes(edit router: http.Router<Text>) {
  // An `except` that names every formation can take 250 KB.
  router.with(http.Options { max_body: 1 << 20 }, group => {
    group.change("POST /shows/:id/removals", remove)
    group.change("POST /shows/:id/substitutions", substitute)
    group.change("POST /shows/:id/additions", add)
  })
}

// A change, and the revision that its author was looking at.
data Order<T> { based_on: Int, preview: Bool = false, change: format.Flat<T> }
Order<T: Json> is Json

// `chosen` is left out if nothing was left to the service.
data Planned<T> { saved: format.Flat<Saved>, chosen: Map<Name, T>? }
Planned<T: Json> is Json

// The names are those of a revision's formations, and a revision is never deleted.
Planned<T: Json> is row_ids.Searchable { skip chosen }

fn remove(staff: Staff<Text>, edit tx: Tx, id: Int, order: Order<AskedRemoval>) -> Planned<Repair> {
  (saved, chosen) = revisions.revise(
    edit tx,
    staff,
    id,
    order.based_on,
    order.preview,
    :removal,
    draft => { planning.remove(edit draft, order.change.value) },
  )

  Planned { saved: format.Flat(saved), chosen }
}

fn substitute(staff: Staff<Text>, edit tx: Tx, id: Int, order: Order<Substitution>) -> Saved {
  // The substitute can't be released between this reading of the reserves and the commit.
  claim before reserves.of_show(_, _, _) { revisions.lock_show(_, _, id) returned _ }

  show = revisions.lock_show(edit tx, staff, id)
  in_reserve = reserves.of_show(edit tx, staff, show.id)
  revisions.revise(edit tx, staff, id, order.based_on, order.preview, :substitution, draft => {
    changes.substitute(edit draft, order.change.value, in_reserve)
  }).0
}

fn add(
  staff: Staff<Text>,
  edit tx: Tx,
  id: Int,
  order: Order<AskedAddition>,
) -> Planned<Placement> {
  (saved, chosen) = revisions.revise(
    edit tx,
    staff,
    id,
    order.based_on,
    order.preview,
    :addition,
    draft => { planning.add(edit draft, order.change.value) },
  )

  Planned { saved: format.Flat(saved), chosen }
}
