// The routes by which staff change who marches in a show.
import format { Flat }
import server/db { Tx }
import server/http { Staff }
import server/verbs { Verbs }
import ./changes { Placement, Repair, Substitution }
import ./drill { Name }
import ./planning { AskedAddition, AskedRemoval }
import ./reserves
import ./revisions { Outcome, Proposal, Saved }

pub fn add_routes(edit router: http.Router<Text>) {
  // An `except` that names every formation can take 250 KB.
  router.with(http.Options { max_body: 1 << 20 }, group => {
    group.change("POST /shows/:id/removals", remove)
    group.change("POST /shows/:id/substitutions", substitute)
    group.change("POST /shows/:id/additions", add)
  })
}

fn remove(
  staff: Staff<Text>,
  edit tx: Tx,
  id: Int,
  proposal: Proposal<Flat<AskedRemoval>>,
) -> Outcome<Map<Name, Repair>?> {
  revisions.revise(edit tx, staff, id, proposal, :removal, draft => {
    planning.remove(edit draft, proposal.change.value)
  })
}

fn add(
  staff: Staff<Text>,
  edit tx: Tx,
  id: Int,
  proposal: Proposal<Flat<AskedAddition>>,
) -> Outcome<Map<Name, Placement>?> {
  revisions.revise(edit tx, staff, id, proposal, :addition, draft => {
    planning.add(edit draft, proposal.change.value)
  })
}

fn substitute(
  staff: Staff<Text>,
  edit tx: Tx,
  id: Int,
  proposal: Proposal<Flat<Substitution>>,
) -> Saved {
  // The substitute can't be released between this reading of the reserves and the commit.
  claim before reserves.of_show(_, _, _) { revisions.lock_show(_, _, id) returned _ }

  // `revise` locks the show for every caller, but the reserves are read before that, so it's locked
  // here too. A transaction doesn't wait for a lock that it already holds.
  show = revisions.lock_show(edit tx, staff, id)
  in_reserve = reserves.of_show(edit tx, staff, show.id)
  outcome = revisions.revise(edit tx, staff, id, proposal, :substitution, draft => {
    changes.substitute(edit draft, proposal.change.value, in_reserve)
  })

  outcome.saved.value
}
