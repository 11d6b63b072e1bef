// Sends the server a series of changes to two shows. After each, what it serves has to be what
// follows from the revisions, by a plain reading of the rules that doesn't call the sheet module.
import json
import server/scenarios { Reply, TestClient, kill, start }
import ./changes { Placement, Repair, Substitution }
import ./drill { Drill, Student }
import ./field
import ./helpers {
  add_band, add_show, admin, as_preview, listing, record, redrawing, signed_in, stored_rows,
  with_server,
}
import ./planning { AskedAddition, AskedRemoval }
import ./previews { Moved }
import ./rules
import ./samples { ann, band, bo, cy, di, ed, flo, parade }
import ./sheet { Change, Marked, Position, Sheet }

with scenarios

type Id = Int where ann <= it <= flo
type Index = Int where 0 <= it <= 2

type Action =
  | remove(student: Id, repair: Repair, in_first: Repair)
  | substitute(student: Id, reserve: Id)
  | add(student: Id, after: Id?)
  | remove_auto(Id)
  | add_near(student: Id, near: Id)
  | redraw(Edit)
  | reserve(Id)
  | release(Id)
  | record(student: Id, by: Id?, choice: u8)  // It's by staff if `by` is none.
  | restart

type Edit = rename(Index) | swap(Index, Index) | recount(Index) | go_back(u8)

// Each action goes with whether it's for the second show.
type Actions = List<(Action, Bool)> where it.size <= 12

// `drills[0]` is revision 1.
data Show {
  id: Int,
  drills: List<Drill>,
  reserves: List<Student> = [],
  records: Map<Student, Int> = Map(),
}

fn Show.latest(self) -> Drill { @drills[@drills.size - 1] }

// ## What the sheets should be

fn Show.positions(self, student: Student, revision: Int) -> List<Position> {
  var positions = List<Position>()
  if revision == 0 { return positions }
  for i, formation in @drills[revision - 1].formations {
    spot = formation.spots().first_where(spot => spot.student == student) else continue
    positions.push(Position {
      number: i + 1,
      formation: formation.name,
      at: spot.at,
      counts: formation.counts,
      steps: if i == 0 { 0 } else { field.distance(positions[i - 1].at, spot.at) },
      follows: formation.follows.first_where(note => note.follower == student)?.leader,
    })
  }

  positions
}

// Returns the last revision that changed anything for the student.
fn Show.last_change(self, student: Student) -> Int? {
  for revision in reverse 1..=@drills.size {
    if @positions(student, revision) != @positions(student, revision - 1) { return revision }
  }

  none
}

// Returns the revision in the student's record. With no record it's that of their first sheet, or
// the one before if that's their only sheet.
fn Show.default_since(self, student: Student) -> Int? {
  if @records.has(student) { return @records[student] }
  for revision in 1..=@drills.size {
    if @positions(student, revision).is_empty() { continue }
    return if @last_change(student) == revision { revision - 1 } else { revision }
  }

  none
}

fn Show.sheet(self, student: Student, asked: Int?) -> Sheet? {
  revision = try @last_change(student)
  since = asked else try @default_since(student)
  earlier = @positions(student, since)
  current = @positions(student, @drills.size)
  Sheet {
    title: "Fall",
    student,
    revision,
    since,
    positions: current.map(now => marked(earlier, now)),
    dropped: earlier.filter(was => current.all(now => now.formation != was.formation)),
  }
}

fn marked(earlier: [Position], now: Position) -> Marked {
  was = earlier.last_where(was => was.formation == now.formation)
    else return Marked { now, changes: [:new], was: none }
  differences = Change.all.filter(change => match change {
    :new => false
    :number => was.number != now.number
    :at => was.at != now.at
    :counts => was.counts != now.counts
    :steps => was.steps != now.steps
    :follows => was.follows != now.follows
  })

  Marked { now, changes: differences, was: if was == now { none } else { was } }
}

fn Show.expect_sheet(self, client: TestClient, student: Student, since: Int?) {
  query: Text = if since is some(revision) { "?since={revision}" } else { "" }
  reply = client.get("/shows/{@id}/sheets/{student}{query}")
  if @sheet(student, since) is some(expected) {
    if since is none {
      @expect_nothing_missed(student, json.decode<Sheet>(reply.body))
    }

    expect reply.body == json.encode(expected)
  } else {
    expect reply.status() == 404
  }
}

// A student who relearns only what's marked ends up marching the latest drill.
fn Show.expect_nothing_missed(self, student: Student, page: Sheet) {
  known = @positions(student, @default_since(student) else panic("they have a sheet"))
  var learned = Map.of(known, position => (position.formation, position))
  for was in page.dropped { _ = learned.swap_remove(was.formation) }
  for row in page.positions {
    if row.changes.has(:new) { learned[row.now.formation] = row.now }
    edit position = learned.get(row.now.formation) else continue
    if row.changes.has(:number) { position.number = row.now.number }
    if row.changes.has(:at) { position.at = row.now.at }
    if row.changes.has(:counts) { position.counts = row.now.counts }
    if row.changes.has(:steps) { position.steps = row.now.steps }
    if row.changes.has(:follows) { position.follows = row.now.follows }
  }

  expect learned.values().sorted_by(position => position.number)
    == @positions(student, @drills.size)
}

// ## Who should be behind

// Returns the student's entry, if they march and the drill isn't as it was at their record.
fn Show.behind(self, student: Student) -> (Int, Int, Int)? {
  if not @latest().marchers.has(student) { return none }
  since = @records.get(student) else 0
  (known, current) = (@positions(student, since), @positions(student, @drills.size))
  if known == current { return none }

  differing = (known + current).filter(position => known.has(position) != current.has(position))
  (student, since, Set.of(differing.map(position => position.formation)).size)
}

// A marcher is only off the list if a record shows that they know their latest positions.
fn Show.expect_rest_are_ready(self, list: Reply) {
  listed = List.filled_by(list.int_at("behind.size"), i => list.int_at("behind.{i}.student"))
  for student in @latest().marchers.filter(id => not listed.has(id)) {
    expect @records.has(student)
    expect @positions(student, @records[student]) == @positions(student, @drills.size)
  }
}

// Staff get everyone's entry, and a student who has a sheet gets only their own.
fn Show.expect_lists(self, students: Map<Student, TestClient>) {
  path = "/shows/{@id}/behind"
  entries = band.filter_map(student => @behind(student))
  whole = admin().get(path)
  @expect_rest_are_ready(whole)
  expect whole.body == listing(@drills.size, entries)
  for id, client in students {
    reply = client.get(path)
    if @last_change(id) is none {
      expect reply.status() == 404
    } else {
      expect reply.body == listing(@drills.size, entries.filter(entry => entry.0 == id))
    }
  }
}

// ## Taking an action

// Posts a change to the latest revision.
fn Show.post(self, route: Str, change: Str) -> Reply {
  @previewed(
    "\{\"based_on\":{@drills.size},{change[1..]}",
    body => admin().post("/shows/{@id}/{route}", body),
  )
}

// Sends a change as a preview, and then for real. The preview has to change nothing, and to tell
// just what the real request goes on to do.
fn Show.previewed(self, body: Str, send: fn(Str) -> Reply) -> Reply {
  before = stored_rows()
  preview = send(as_preview(body))
  expect stored_rows() == before

  reply = send(body)
  expect preview.status() == reply.status()
  if reply.status() != 200 {
    expect preview.body == reply.body
    return reply
  }

  served = admin().get("/shows/{@id}").json_at("drill")
  after = Show { ..self, drills: @drills + [json.decode<Drill>(served)] }
  added = ",\"preview\":true,\"drill\":{served},\"moved\":{json.encode(after.moved())}"
  expect preview.body.contains(added) and preview.body.replace(added, "") == reply.body
  reply
}

// Returns those whose sheets the latest revision marks with a new or different spot.
fn Show.moved(self) -> List<Moved> {
  band.filter_map(student => {
    page = try @sheet(student, @drills.size - 1)
    formations = page.positions.count(row => row.changes.has(:new) or row.changes.has(:at))
    if formations == 0 { none } else { Moved { student, formations } }
  })
}

// The reply has to be a refusal unless `change` makes a drill that keeps the rules. model.tests
// checks that it makes the right one.
fn Show.follow(edit self, reply: Reply, change: fn(edit Drill) fails rules.Refusal) {
  var draft = @latest()
  sound = {
    change(edit draft)
    rules.approve(draft)
  } catch refusal {
    expect reply.status() == 422 and reply.json_at("problems") == json.encode(refusal.problems)
    return
  }

  @drills.push(sound.drill)
  @reserves.retain(id => not sound.drill.marchers.has(id))
  revised = band.filter(id => @last_change(id) == @drills.size)
  expect reply.int_at("revision") == @drills.size
  expect reply.json_at("revised_sheets") == json.encode(revised)
}

fn Show.edited(self, change: Edit) -> Drill {
  var draft = @latest()
  match change {
    :rename(i) => draft.formations[i].name += "'"
    :swap(i, j) => draft.formations.swap(i, j)
    :recount(i) => draft.formations[i].counts += 4
    :go_back(choice) => draft = @drills[Int(choice) % @drills.size]
  }

  draft
}

fn Show.act(edit self, action: Action, students: Map<Student, TestClient>) {
  match action {
    :remove(student, repair, in_first) => {
      except = json.object().put(@latest().formations[0].name, in_first)
      body = json.object().put("student", student).put("repair", repair).object("except", except)
      @follow(@post("removals", body.finish()), draft => changes.remove(edit draft, student, [
        in_first,
        repair,
        repair,
      ]))
    }
    :substitute(student, reserve) => {
      (substitution, reserves) = (Substitution { student, reserve }, @reserves)
      @follow(
        @post("substitutions", json.encode(substitution)),
        draft => changes.substitute(edit draft, substitution, reserves),
      )
    }
    :add(student, after) => {
      place: Placement = if after is some(neighbor) { :after(neighbor) } else { :only_gap }
      body = json.object().put("student", student).put("place", place)
      @follow(
        @post("additions", body.finish()),
        draft => changes.add(edit draft, student, [place; 3]),
      )
    }
    :remove_auto(student) => {
      asked = AskedRemoval { student, repair: :auto }
      reply = @post("removals", json.encode(asked))
      expect (reply.status() == 200) == @latest().marchers.has(student)
      @follow(reply, draft => _ = planning.remove(edit draft, asked))
    }
    :add_near(student, near) => {
      asked = AskedAddition { student, place: :gap_near(near) }
      @follow(@post("additions", json.encode(asked)), draft => _ = planning.add(edit draft, asked))
    }
    :redraw(change) => {
      redrawn = @edited(change)
      body = redrawing(@drills.size, redrawn)
      reply = @previewed(body, sent => admin().put("/shows/{@id}/drill", sent))
      @follow(reply, draft => draft = redrawn)
    }
    :reserve(student) => {
      is_marching = @latest().marchers.has(student)
      expect admin().put("/shows/{@id}/reserves/{student}", "").status()
        == if is_marching { 409 } else { 204 }
      if not is_marching { _ = @reserves.push_unique(student) }
    }
    :release(student) => {
      expect admin().delete("/shows/{@id}/reserves/{student}").status()
        == if @reserves.has(student) { 204 } else { 404 }
      @reserves.retain(id => id != student)
    }
    :record(student, by, choice) => {
      revision = Int(choice) % (@drills.size + 2)  // This may be one past the latest.
      client = if by is some(id) { copy students[id] } else { admin() }
      status = record(client, student, revision, show: @id).status()
      if (by else student) != student or @last_change(student) is none {
        expect status == 404
      } else if revision > @drills.size {
        expect status == 400
      } else {
        expect status == 204
        @records[student] = revision
      }
    }
    :restart => {
      kill()
      start([])
    }
  }
}

// Returns the shows as they end up.
fn compare(actions: [(Action, Bool)]) -> List<Show> {
  add_band()
  students = Map.of(band, id => (id, signed_in(id)))
  var shows =
    List.filled_by(2, _ => Show { id: add_show(parade()).int_at("show"), drills: [parade()] })
  for (action, is_second) in actions {
    edit show = shows[Int(is_second)]
    show.act(action, students)
    for id, client in students { show.expect_sheet(client, id, none) }
    show.expect_lists(students)

    stored = json.decode<Drill>(admin().get("/shows/{show.id}").json_at("drill"))
    reserves =
      json.decode<List<Student>>(admin().get("/shows/{show.id}/reserves").json_at("reserves"))
    expect stored == show.latest() and reserves == show.reserves.sorted()
    expect reserves.all(id => not stored.marchers.has(id))
  }

  for show in shows {
    show.expect_lists(students)
    expect admin().get("/shows/{show.id}/reserves").json_at("reserves")
      == json.encode(show.reserves.sorted())
    for i, drawn in show.drills {
      expect admin().get("/shows/{show.id}?revision={i + 1}").json_at("drill") == json.encode(drawn)
    }

    for id, client in students {
      show.expect_sheet(client, id, none)
      for since in 0..=show.drills.size { show.expect_sheet(client, id, since) }
    }
  }

  shows
}

test "sheets and reserves follow from the revisions, after any series of changes" (
  actions: Actions,
) {
  set_time_limit(5m)
  with_server(() => _ = compare(actions))
}

// Drawn series are short, and many of their changes are refused. All of these are made.
test "sheets and reserves follow from the revisions, through a whole season" {
  season: List<Action> = [
    :reserve(ed),
    :reserve(flo),
    :substitute(bo, ed),
    :record(ed, ed, 2),
    :record(bo, none, 2),
    :remove(cy, :leave_gap, :leave_gap),
    :add(flo, none),
    :redraw(:recount(0)),
    :redraw(:recount(0)),
    :redraw(:swap(0, 1)),
    :record(di, di, 7),
    :record(ann, none, 0),
    :redraw(:rename(2)),
    :remove(ann, :respace, :leave_gap),
    :restart,
    :add(bo, flo),
    :record(di, none, 4),
    :reserve(cy),
    :reserve(ann),
    :release(ann),
    :redraw(:go_back(0)),
    :redraw(:go_back(0)),
    :remove(di, :respace, :respace),
  ]
  with_server(() => {
    shows = compare(
      [
        (Action.reserve(ed), true),
        (Action.record(di, di, 0), true),
        (Action.remove(ann, :respace, :respace), true),
      ] + season.map(action => (action, false))
    )
    expect shows.map(show => show.drills.size) == [13, 2]
  })
}

test "sheets and reserves follow from the revisions, when the service chooses" {
  season: List<Action> = [
    :reserve(ed),
    :remove(ann, :leave_gap, :leave_gap),
    :remove(di, :leave_gap, :leave_gap),
    :add_near(ed, cy),
    :remove_auto(bo),
    :remove_auto(cy),
    :add_near(ann, ed),
  ]
  with_server(() => {
    expect compare(season.map(action => (action, false)))[0].drills.size == 7
  })
}

test "a change that's undone is marked only if a revision that had it was recorded" {
  with_server(() => {
    season: List<Action> = [:redraw(:recount(1)), :redraw(:go_back(0)), :record(bo, bo, 2)]
    _ = compare(season.map(action => (action, false)))
    expect [ann, bo].map(id => admin().get("/shows/1/sheets/{id}").json_at("positions.1.changes"))
      == ["[]", `["counts"]`]
  })
}

test "a student can't alter another's record, whoever they are" {
  by = each<Id>(ann, bo, ed, flo)  // a marcher, a leaver, a reserve and an outsider
  season: List<Action> = [
    :remove(bo, :respace, :respace),
    :reserve(ed),
    :record(cy, by, 2),
    :record(cy, cy, 0),
    :record(cy, by, 1),
  ]
  with_server(() => _ = compare(season.map(action => (action, false))))
}
