// A show's drill is kept as a series of revisions, which are never altered. Every change to a drill
// goes through here, in one transaction.
import error
import format
import json { Json }
import sql { Row }
import server/db { Page, Tx }
import server/http { MaybeStaff, Staff }
import server/row
import server/row_ids
import ./access
import ./accounts
import ./drill { Drill, Name, Student }
import ./previews { Moved }
import ./refusals
import ./rules { Refusal, Sound }
import ./stored_sheets

// `revision` is the number of the latest one.
pub data Show is Json, Row { id: Int, title: Text, revision: Int }

// Revision 0 stands for the time before the first.
pub type RevisionNumber = Int where it >= 0

pub fn Show.require_revision(self, number: Int) {
  if number > @revision {
    fail error.bad_request("the show is only at revision {@revision}")
  }
}

pub type Kind = drawn | removal | substitution | addition
pub Kind is Json
pub Kind is Row

pub data Revision is Json, Row { number: Int, kind: Kind, made_by: Int, made_at: Moment }

// `revised_sheets` lists the students who have something new to learn, or who no longer march.
// The last three fields are only in the reply to a preview.
pub data Saved is Json {
  show: Int,
  revision: Int,
  revised_sheets: List<Student>,
  preview: Bool? = none,
  drill: Drill? = none,
  moved: List<Moved>? = none,
}

// A preview's reply is never kept for a repeat, since it's rolled back with its idempotency key.
pub Saved is row_ids.Searchable { skip drill }

// A change as staff send it. `based_on` is the revision that its author was looking at.
pub data Proposal<T> { based_on: Int, preview: Bool = false, change: T }

// A replacement is sent as `drill`. Every other change is a `Flat`, which has no name in the body.
pub Proposal<T: Json> is Json { change as "drill" }

// What was saved, and what the change chose on the way. `chosen` is left out if it's none.
pub data Outcome<C> { saved: format.Flat<Saved>, chosen: C }
pub Outcome<C: Json> is Json

// `chosen` only names a revision's formations, and a revision is never deleted.
pub Outcome<C: Json> is row_ids.Searchable { skip chosen }

pub fn find_show(edit tx: Tx, staff: Staff<Text>, id: Int) -> Show {
  error.found(tx.find<Show>(access.shows(staff), id))
}

// A student only finds a show in which they have a sheet.
pub fn find_visible_show(edit tx: Tx, user: MaybeStaff<Text>, id: Int) -> Show {
  error.found(tx.find<Show>(access.visible_shows(user), id))
}

// Changes to one show's drill or reserves take turns, by each taking this lock first.
pub fn lock_show(edit tx: Tx, staff: Staff<Text>, id: Int) -> Show {
  error.found(tx.find_for_update<Show>(access.shows(staff), id))
}

pub fn load(edit tx: Tx, staff: Staff<Text>, show_id: Int, number: Int) -> Drill {
  error.found(tx.one<json.AsText<Drill>>("""
    select drill from {access.revisions(staff)} where show_id = {show_id} and number = {number}
    """)).value
}

pub fn history(
  edit tx: Tx,
  staff: Staff<Text>,
  show: Show,
  wanted: db.PageRequest,
) -> Page<Revision> {
  tx.page<Revision>(access.revisions(staff).where("show_id = {show.id}"), "number", wanted)
}

pub fn create(edit tx: Tx, staff: Staff<Text>, title: Name, take draft: Drill) -> Saved {
  sound = rules.approve(draft) catch refusal { fail refusals.to_error(refusal) }
  show = row.required(tx.execute_one<Show>("""
    insert into {access.shows(staff)} (title, revision) values ({title}, 0) returning *
    """))
  save(edit tx, staff, show, :drawn, sound)
}

// Has `make` apply the proposal to the latest drill, and saves the result as the next revision.
//
// A preview is saved too, and then rolled back, so that it meets every refusal that the real
// request would, even the database's.
pub fn revise<T, C>(
  edit tx: Tx,
  staff: Staff<Text>,
  show_id: Int,
  proposal: Proposal<T>,
  kind: Kind,
  make: pure fn(edit Drill) -> C fails Refusal,
) -> Outcome<C> {
  // What's saved comes straight after the revision that its author saw, under the show's lock.
  claim before save(_, _, locked, _, _) {
    lock_show(_, _, show_id) returned locked
      and locked.revision == proposal.based_on
      and load(_, _, locked.id, proposal.based_on) returned _
  }

  claim if succeeds {
    last save(_, _, _, _, _) returned made
      and made.show == result.saved.value.show
      and made.revision == result.saved.value.revision
      and made.revised_sheets == result.saved.value.revised_sheets
  }

  claim if succeeds and not proposal.preview {
    last save(_, _, _, _, _) returned made and made == result.saved.value
  }

  // A preview's transaction is bound to be rolled back before it saves, and no other's is.
  claim before save(_, _, _, _, _) { not proposal.preview or Tx.rollback called }
  claim if not proposal.preview { Tx.rollback never called }

  show = lock_show(edit tx, staff, show_id)
  if show.revision != proposal.based_on {
    fail error.conflict("the show is at revision {show.revision}", code: "stale_revision")
  }

  latest = load(edit tx, staff, show.id, show.revision)
  if not proposal.preview {
    (sound, chosen) = redraft(latest, make)
    return Outcome { saved: format.Flat(save(edit tx, staff, show, kind, sound)), chosen }
  }

  // Only a preview needs `latest` afterward, so only a preview pays for a copy of it.
  tx.rollback()
  (sound, chosen) = redraft(latest, make)
  saved = save(edit tx, staff, show, kind, sound)
  moved = previews.moved(latest, sound.drill)
  Outcome {
    saved: format.Flat(Saved { ..saved, preview: true, drill: sound.drill, moved }),
    chosen,
  }
}

// Makes a change, and checks the draft that it leaves.
fn redraft<C>(take draft: Drill, make: pure fn(edit Drill) -> C fails Refusal) -> (Sound, C) {
  {
    chosen = make(edit draft)
    (rules.approve(draft), chosen)
  } catch refusal {
    fail refusals.to_error(refusal)
  }
}

fn save(edit tx: Tx, staff: Staff<Text>, show: Show, kind: Kind, sound: Sound) -> Saved {
  // No drill is saved without its sheets.
  claim if succeeds {
    result.revision == show.revision + 1
      and stored_sheets.issue(_, _, show.id, result.revision, sound) returned result.revised_sheets
  }

  accounts.require_students(edit tx, staff, sound.drill.marchers)
  number = show.revision + 1
  tx.save(access.shows(staff), show, Show { ..show, revision: number })
  tx.execute("""
    insert into {access.revisions(staff)} (show_id, number, kind, made_by, drill)
    values ({show.id}, {number}, {kind}, {access.account_id(staff.id)}, {json.AsText(sound.drill)})
    """)

  // However they came to be marching, they're no longer in reserve.
  tx.execute("""
    delete from {access.reserves(staff)}
    where show_id = {show.id} and student_id = any({sound.drill.marchers})
    """)
  revised_sheets = stored_sheets.issue(edit tx, staff, show.id, number, sound)
  Saved { show: show.id, revision: number, revised_sheets }
}
