# Closing Holes in the Band

An HTTP service on Postgres that removes or adds a performer across a whole marching show. It substitutes a reserve, leaves the gap or respaces the lines, repairs the notes on who follows whom, checks everyone's travel, and issues revised sheets with the changes marked. It can choose the repairs itself, and show a change before it's saved.

## Running it

It needs Postgres 14 or later. `stet build` writes the program to tmp/main.

    export ADMIN_TOKEN=$(openssl rand -hex 16)
    DATABASE_URL=postgres://localhost/band tmp/main &

It listens on 127.0.0.1:8080, unless HOST or PORT is set. On an empty database, this adds four students and a show, takes Bo out, and prints Cy's sheet:

```sh
api() { curl -s "127.0.0.1:8080$1" -H "Authorization: Bearer $ADMIN_TOKEN" ${2:+--json} ${2:+"$2"}; echo; }

for name in Ann Bo Cy Di; do api /accounts '{"name": "'$name'", "role": "student"}'; done  # ids 2 to 5
api /shows '{"title": "Fall", "drill": {"max_stride": 1.25, "marchers": [2, 3, 4, 5], "formations": [
  {"name": "Opener", "counts": 0,
   "lines": [{"from": {"x": 0, "y": 0}, "to": {"x": 6, "y": 0}, "places": [2, 3, 4, 5]}]},
  {"name": "Ballad", "counts": 8,
   "lines": [{"from": {"x": 0, "y": 4}, "to": {"x": 6, "y": 4}, "places": [2, 3, 4, 5]}],
   "follows": [{"follower": 3, "leader": 2}, {"follower": 4, "leader": 3}]}]}}'
api /shows/1/removals '{"based_on": 1, "student": 3, "repair": "respace", "except": {"Opener": "leave_gap"}}'
api /shows/1/sheets/4/text
```
```text
Fall: Cy, revision 2
Since revision 1: * changed, + new, - dropped

   Set  Formation  Spot (x, y)      Counts  Steps         Follows
   1    Opener     4, 0             0       0             nobody
*  2    Ballad     3, 4 (was 4, 4)  8       4.13 (was 4)  Ann (was Bo)
```

Lengths are in steps, on a quarter-step grid. `max_stride` is in steps for each count. A formation's `counts` and `follows` describe the move into it. A line is straight. Its `places` are evenly spaced from `from` to `to`, and `null` is a gap.

A drill may also give `min_spacing`, in steps, to a hundredth, above 0 and up to 10. An upload or a change is then refused if it leaves two marchers of a formation closer than that, with a fault such as `{"problem": "too_close", "students": [4, 6]}` for each pair.

Travel is measured straight from one spot to the next, for followers too, and paths that cross aren't looked for. To have a move round a corner checked, draw the corner as a formation of its own.

### Upgrading

**Stop every older copy before you start a newer one, and don't go back to an older build.** Nothing stops an older build from running on a newer one's database, and it silently drops what it doesn't know. One from before `min_spacing` answers a substitution with 200, and saves the drill without that setting, so later changes can put marchers too close. Copies of the same build can share a database.

## Routes

Each takes a bearer token. Staff may use them all. No write takes a query, so a POST, PUT or DELETE that has one gets 400 and changes nothing, unless its caller gets 401 or 403 first. A read ignores names in its query that it doesn't know.

| Route | What it does |
|-|-|
| `POST /accounts` | Adds a `student` or `staff` account |
| `POST /accounts/:id/token` | Gives the account a new token, which ends its last. The admin's is only replaced by changing ADMIN_TOKEN, and gets 409 here |
| `POST /shows` | Stores a `title` and a `drill` |
| `GET /shows/:id` | The drill. `?revision=N` gives an earlier one |
| `GET /shows/:id/formations/:number` | The spots and gaps of one formation, counting from 1. It takes `?revision=N` too |
| `GET /shows/:id/revisions` | Who made each revision, and when |
| `GET /shows/:id/reserves` | The reserves. `PUT` or `DELETE` on `/shows/:id/reserves/:student` changes them |
| `POST /shows/:id/substitutions` | Gives a `student`'s spots and notes to a `reserve` |
| `POST /shows/:id/removals` | Takes a `student` out. `repair` is `"leave_gap"`, `"respace"` or `"auto"` |
| `POST /shows/:id/additions` | Puts a `student` in. `place` is `"only_gap"`, `{"gap_at": {"x": 2, "y": 4}}` or `{"gap_near": 4}`, or to respace a marcher's line, `{"before": 4}` or `{"after": 4}` |
| `PUT /shows/:id/drill` | Replaces the `drill`, as to edit it or to go back to an earlier one |

The last four take `based_on`, the revision that you were looking at, and get 409 if it isn't the latest. They reply with the new `revision`, and the students who have `revised_sheets`. In a removal or an addition, `except` gives some formations another `repair` or `place`, by name. A write can be retried under the same `idempotency-key` header.

A change that would break a rule gets 422, with up to 100 `problems` such as this one:

    {"formation": "Ballad", "fault": {"problem": "too_far", "student": 4,
      "from": {"x": 4.00, "y": 0.00}, "to": {"x": 3.00, "y": 4.00}, "steps": 4.13, "allowed": 4.00}}

**Letting the service choose.** With `auto` or `gap_near`, for a whole change or in `except`, the service looks at all the choices whose finished drill keeps every rule.
- `auto` respaces or leaves the gap. It prefers the fewest moves in which someone who stood still now has to travel, then the most formations respaced, and then respacing in the earliest formation where two choices differ. It leaves the gap where fewer than two marchers are left in the line.
- `{"gap_near": 4}` fills a gap. It prefers the least total distance to marcher 4, with each distance rounded up to a hundredth, and then the gap that's listed first in the earliest formation where two choices differ.

The reply's `chosen` gives each formation that was left to the service, as `except` would take it. If no choice works, the one problem is `no_workable_choice`, in the first formation that no choice gets through.

**Previews.** Add `"preview": true` to the body of any of those four changes to see what it would do, with nothing saved. You get the real request's refusal, or else its reply with `"preview": true`, the `drill` as it would be served, and `moved`. That has an entry such as `{"student": 4, "formations": 2}` for each marcher who'd have a new or different spot, in order of id.

Students may use these, and see only their own:

| Route | What it does |
|-|-|
| `GET /accounts`, `GET /shows` | Lists a page. For the next one, pass the reply's `next` as `?after=` |
| `GET /shows/:id/sheets/:student` | The sheet, with all that differs from the revision that the student has learned marked. `?since=N` compares with revision N instead |
| `GET /shows/:id/sheets/:student/text` | The same, for printing. A name that another student's account has too, in any show or none, is printed with its id, as in `Alex #12` |
| `PUT /shows/:id/sheets/:student/seen` | Records that the student has learned `{"revision": N}`, from 0 to the show's latest. It replaces their last record in that show, even a higher one |
| `GET /shows/:id/behind` | The show's latest `revision`, and the marchers who are `behind`. Staff get them all. A student needs a sheet in the show, and gets only their own entry, if they have one |

Reading a sheet records nothing. With no record, a sheet is compared with the student's first, and if that's still their only one, everything is new. Just those two revisions are compared, so a change that's later undone isn't marked unless a revision that had it was recorded.

A marcher is behind if their sheet has anything marked since the revision that's recorded for them. Each has an entry such as `{"student": 4, "name": "Cy", "since": 1, "formations": 3}`, in order of id and all in one reply. `since` is the revision that the sheet is compared with, and `formations` counts those that it marks as changed, new or dropped. Asking records nothing.

The list and the sheet differ for a marcher with no record. The list takes them to have learned nothing, so they stay on it with `since` 0 and every formation of the latest drill counted, as on their sheet at `?since=0`. Without `?since`, their sheet is still compared with their first, so it may mark less, or nothing.

A show has up to 1,000 marchers and 200 formations, with coordinates from -1000 to 1000, up to 10,000 counts in a move, and a stride limit of up to 100. Counting gaps, a line has up to 1,000 places and a formation up to 2,000. An upload may be up to 64 MiB. NOTES.md has the finer rules.

**When a 503 can come.** Changes to one show's drill or reserves take turns. Other writes don't make a change start again, though a new token for one of its marchers may wait until it's saved. A request can get 503 if the database is away, or once it has waited for 30 s, as when that much work on large drills is queued ahead of it. On four cores, with a token or a record each second, nothing was refused while 60 shows of 1,000 marchers and 200 formations were replaced at once, or 24 with uploads of 37 MB. With 44 of those, the changes were saved in 44 s, and 12 of the 43 small writes got 503. Retry under the same `idempotency-key`.

## What's proved and what's tested

**Checked on every change.** A drill is saved only after a check, which is proved to pass exactly when all of these hold:
- Every marcher is listed once and has exactly one spot in each formation, nobody else has one, and no two share a spot.
- If the drill has a `min_spacing`, no two marchers of a formation are closer than that.
- No straight move from one formation to the next is longer than its counts times the stride limit.
- Every note names two different marchers, and nobody has two leaders.
- No two formations have the same name, and none has over 2,000 places.

**Checked by the database at each commit.** No reserve is marching in their show. A show is at its highest revision. No stored revision or sheet is altered or deleted.

**Proved of a drill and its changes,** once each formation's repair or place is settled.
- A line's first and last places are its endpoints. The others are on the nearest grid points to even spacing, and in order. A formation's spots are just its lines' filled places.
- A removal, a substitution or an addition keeps the drill's `min_spacing`, every line's endpoints and the order of its other marchers, and leaves other lines alone.
- A substitution, leaving a gap or filling one moves nobody else. Respacing after a removal closes every gap in the leaver's line, if anyone is left in it.
- A newcomer is in the gap that was asked for, or just before or after the marcher who was named, with that line's gaps closed.
- After a removal, the leaver's followers follow the leaver's leader, unless they'd follow themselves. A substitute takes over the leaver's notes, and a newcomer joins a chain as NOTES.md says. Everyone else's notes are kept.
- A removal, a substitution or an addition goes on to the check above, unless it:
  - takes out someone who isn't marching, adds someone who is, or substitutes someone who isn't a reserve
  - names a formation, neighbor or gap that isn't there, or says `only_gap` where there are several
  - would leave one marcher to hold a respaced line, or make more than 1,000 marchers.
- If a drill passed that check, it still does after a removal that leaves the gap in every formation, or after substituting someone who isn't marching. That a valid respacing or addition passes it is only tested.

**Proved of choosing.** `auto` and `gap_near` list each formation's options, score them, and search for the best series. Only the search is proved. It gets through as many formations as any series can, takes the best score among those, and breaks a tie by the earlier option. Listing and scoring the options is only tested. Whatever is chosen goes through the check above.

**Proved of sheets.**
- Each marcher's positions are the drill's: one for each formation, in order, with its name, their spot, its counts, the distance from their last spot, and their leader.
- Given everyone's latest sheets, a revision issues one to just those whose positions differ, and an empty one to whoever has left.
- Given an earlier sheet and the current one, a mark names exactly the fields that differ, and if any do, `was` is the earlier position. A position is new exactly when its formation wasn't on the earlier sheet, and dropped exactly when it isn't on the current one.

**Proved of who is behind.**
- The list reads each sheet as the sheet's own route does, since the record that it found for that student, or since 0 if it found none. Of the students whose sheets it reads, it lists just the marchers who have a mark, each with their sheet's `since`.
- Given an earlier sheet and the current one, the count of marked formations is 0 exactly when their positions are the same. That any other count is right is only tested.

**Proved of saving.** A change is saved only after the call that locks the show has found it at revision `based_on`. A save succeeds only if the call that issues that revision's sheets does. A preview's transaction is marked to be rolled back before it saves. A substitution reads the reserves, and their own routes add or drop one, only after the call that locks the show.

**Where the proofs stop.** They cover calls that return, and not one that panics or runs out of memory. They can't see what a SQL statement does. Nor do they cover the code between the proved parts, which has to hand each one the right request, caller, drill or sheets, and then store or send its answer. So these are **only tested**:
- That every removal and addition uses the student, repairs and places that were asked for, even when nothing is left to the service.
- That `auto` and `gap_near` take the best choice by the rules above, and which formation `no_workable_choice` names. src/planning.tests compares thousands of drawn shows with trying every choice, and checks that `auto` in every formation is never refused.
- That a preview leaves nothing behind, even under crashes and races, and tells what the real request does. Each change in src/series.tests is previewed first, and `moved` is compared with the sheets' marks.
- That the changed drill and its sheets are what's stored, and that the right drills, sheets and reserves are found again. src/series.tests sends drawn series of changes to two shows, and compares `revised_sheets`, the reserves, and each student's sheet since every revision with what follows from the drills.
- Recording what a student has learned, and comparing their sheet with that revision. Those series make records too, and after each action, a student who relearns only what's marked has to end up with the latest drill.
- That the list of who is behind finds every sheet and record that it should, counts every formation since 0, lists nobody twice, and has the right names, order and `revision`. Those series compare the staff's list and each student's with the drills after every action, and check that each marcher who isn't listed has a record of their latest positions. That it saves nothing is checked by the compiler, as for any `query` route.
- That a change is saved whole or not at all, under crashes and lost connections, and when changes race or are retried. `stet test --thorough` tries every single fault in a substitution, and prints a "Partly tested" line if it ever tries fewer.
- Who may read what, and who may alter a record. src/privacy.tests plays scenes twice with a difference in one student's sheet or record, and compares the other students' replies on every route, but not how long they take.
- That a slow change and a stream of small writes are all saved. src/crowding.tests tries each kind of change against six kinds of write, and test/busy_band.py does it with the largest drills. The loads that bring a 503 were measured by hand.
- That a write with a query changes nothing. src/queries.tests sends drawn queries to every route that writes.
- That a show's changes, previews, sheets and list stay quick after other shows. test/long_histories.py counts the pages that Postgres reads for each, with statistics from before the show was stored, and test/second_show.py times two shows of 400 revisions. Both need `psql`.
- That a new token ends the last, and that a drill as it's served is small enough to upload.
- The printed sheet and its namesakes' ids, a chart's gaps, and which problems a refusal lists.

src/model.tests also compares series of changes with a plain model, and the scripts in test/ run the largest shows through the built program. Choosing or previewing on one takes 1 to 9 s, and listing a whole band that's behind 1 to 4 s.
