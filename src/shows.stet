// The routes by which staff store and read shows. A student can only list their own.
import error
import json { Json }
import server/db { Page, Tx }
import server/http { Created, MaybeStaff, Staff }
import server/owned
import server/verbs { Verbs }
import ./access
import ./drill { Drill, Name, Spot }
import ./field { Point }
import ./revisions { Proposal, Revision, Saved, Show }

pub fn add_routes(edit router: http.Router<Text>) {
  router.read("GET /shows", list_shows)
  router.query("GET /shows/:id", get_show)
  router.query("GET /shows/:id/formations/:number", get_chart)
  router.query("GET /shows/:id/revisions", list_revisions)

  // Any drill that's served has to fit, and the largest takes under 52 MB with the longest ids.
  router.with(http.Options { max_body: 64 << 20 }, group => {
    group.change("POST /shows", add_show)
    group.change("PUT /shows/:id/drill", redraw)
  })
}

type Paging = owned.Wanted<100>

fn list_shows(user: MaybeStaff<Text>, paging: Paging) -> Page<Show> {
  db.page<Show>(access.visible_shows(user), "id", paging.page())
}

// Left out, it's the latest.
data Wanted is http.Query { revision: Int? = none }
data ShowWithDrill is Json { id: Int, title: Text, revision: Int, drill: Drill }

fn get_show(staff: Staff<Text>, edit tx: Tx, id: Int, wanted: Wanted) -> ShowWithDrill {
  show = revisions.find_show(edit tx, staff, id)
  revision = wanted.revision else show.revision
  ShowWithDrill {
    id,
    title: show.title,
    revision,
    drill: revisions.load(edit tx, staff, id, revision),
  }
}

type FormationNumber = Int where it >= 1
data Chart is Json { revision: Int, name: Text, spots: List<Spot>, gaps: List<Point> }

// Says where everyone stands in one formation, and where its holes are.
fn get_chart(
  staff: Staff<Text>,
  edit tx: Tx,
  id: Int,
  number: FormationNumber,
  wanted: Wanted,
) -> Chart {
  show = get_show(staff, edit tx, id, wanted)
  formation = error.found(show.drill.formations.get(number - 1))
  Chart {
    revision: show.revision,
    name: formation.name,
    spots: formation.spots(),
    gaps: formation.lines.flat_map(line => line.gaps()),
  }
}

fn list_revisions(staff: Staff<Text>, edit tx: Tx, id: Int, paging: Paging) -> Page<Revision> {
  show = revisions.find_show(edit tx, staff, id)
  revisions.history(edit tx, staff, show, paging.page())
}

// This bounds the work of checking a draft. Any drill that passes the check is within it.
type Upload = Drill
  where it.formations.all(formation => {
    formation.place_count() <= drill.max_places and formation.follows.size <= drill.max_places
  }), "must have at most 2000 places and 2000 notes in a formation"

data NewShow is Json { title: Name, drill: Upload }

fn add_show(staff: Staff<Text>, edit tx: Tx, new: NewShow) -> Created<Saved> {
  Created(revisions.create(edit tx, staff, new.title, new.drill))
}

fn redraw(staff: Staff<Text>, edit tx: Tx, id: Int, proposal: Proposal<Upload>) -> Saved {
  outcome = revisions.revise(edit tx, staff, id, proposal, :drawn, draft => draft = proposal.change)
  outcome.saved.value
}
