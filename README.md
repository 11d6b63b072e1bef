# Closing Holes in the Band

When a marcher quits in midseason, every formation in the show has a hole. This HTTP service closes those holes across the whole show, or makes room for a newcomer, and refuses any change that the band couldn't march. A band's **staff** use it to store and change their shows. Its **students** use it to read their own positions, and to say when they've learned them.

- A **drill** is the plan of a show. It lists the students who march, and its formations in order.
- A **formation** is one picture on the field, made of straight lines of marchers. It also says how many counts of music the band has to get there, and who follows whom on the way.
- A **reserve** is a student who doesn't march in a show, but can be substituted for someone who does.
- A **revision** is a numbered version of a show's drill. Each change makes a new one, and the old ones are kept.
- A **sheet** lists one student's position in each formation, with the changes marked.
- A **record** says which revision a student has learned. A marcher is **behind** until they have a record, and again whenever their positions differ from the ones that they learned.

## Running it

The service needs Postgres 14 or later. These commands start it on a new database, with a token of at least 16 bytes for the admin, who is its first member of staff. It listens on 127.0.0.1:8080, unless you set HOST or PORT.

```sh
stet build
createdb band
export ADMIN_TOKEN=$(openssl rand -hex 16)
DATABASE_URL=postgres://localhost/band tmp/main &
```

Once it's listening, add four students, who get the ids 2 to 5. Then store a show, and record that they've all learned it.

```sh
api() { curl -s -X "$1" "127.0.0.1:8080$2" -H "Authorization: Bearer $ADMIN_TOKEN" ${3:+--json} ${3:+"$3"}; echo; }

for name in Ann Bo Cy Di; do api POST /accounts '{"name": "'$name'", "role": "student"}'; done
api POST /shows '{"title": "Fall", "drill": {"max_stride": 1.25, "marchers": [2, 3, 4, 5], "formations": [
  {"name": "Opener", "counts": 0,
   "lines": [{"from": {"x": 0, "y": 0}, "to": {"x": 6, "y": 0}, "places": [2, 3, 4, 5]}]},
  {"name": "Ballad", "counts": 8,
   "lines": [{"from": {"x": 0, "y": 4}, "to": {"x": 6, "y": 4}, "places": [2, 3, 4, 5]}],
   "follows": [{"follower": 3, "leader": 2}, {"follower": 4, "leader": 3}]}]}}'
for id in 2 3 4 5; do api PUT /shows/1/sheets/$id/seen '{"revision": 1}'; done
```

Now Bo quits. In each formation, staff can leave his gap or respace his line, and `auto` has the service choose. Preview the removal, which saves nothing but shows the new drill and who would move. Then save it.

```sh
api POST /shows/1/removals '{"based_on": 1, "student": 3, "repair": "auto", "preview": true}'
api POST /shows/1/removals '{"based_on": 1, "student": 3, "repair": "auto"}'
```

The second reply says that both formations were respaced, and that Bo and Cy have new sheets.

```text
{"show":1,"revision":2,"revised_sheets":[3,4],"chosen":{"Opener":"respace","Ballad":"respace"}}
```

Print Cy's sheet and see who is behind. When she has learned it, record that and look again.

```sh
api GET /shows/1/sheets/4/text
api GET /shows/1/behind
api PUT /shows/1/sheets/4/seen '{"revision": 2}'
api GET /shows/1/behind
```
```text
Fall: Cy, revision 2
Since revision 1: * changed, + new, - dropped

   Set  Formation  Spot (x, y)      Counts  Steps  Follows
*  1    Opener     3, 0 (was 4, 0)  0       0      nobody
*  2    Ballad     3, 4 (was 4, 4)  8       4      Ann (was Bo)

{"revision":2,"behind":[{"student":4,"name":"Cy","since":1,"formations":2}]}

{"revision":2,"behind":[]}
```

## Writing a drill

Lengths are in steps, on a quarter-step grid. A line's `places` are evenly spaced from `from` to `to`, and `null` is a gap. Lines are straight, so draw an arc as several. `max_stride` is the most steps that anyone may travel in one count. An optional `min_spacing` is the least distance between two marchers of a formation.

Travel is measured straight from one spot to the next, and paths that cross aren't looked for. So two marchers can swap spots head-on, whatever the `min_spacing`, and a follower whose leader turns a corner may have farther to go than the stride limit allows. To have that move checked, draw the corner as a formation of its own.

## Routes

Each route takes a bearer token, and staff may use them all. [NOTES.md](NOTES.md) has the finer rules.

| Route | What it does |
|-|-|
| `POST /accounts` | Adds a `student` or `staff` account |
| `POST /accounts/:id/token` | Gives the account a new token, which ends its last |
| `POST /shows` | Stores a `title` and a `drill` |
| `GET /shows/:id` | Gives the drill, or with `?revision=N` an earlier one |
| `GET /shows/:id/formations/:number` | Gives one formation's spots and gaps, counting from 1. It takes `?revision=N` too |
| `GET /shows/:id/revisions` | Says who made each revision, and when |
| `GET /shows/:id/reserves` | Lists the reserves. `PUT` or `DELETE` on `/shows/:id/reserves/:student` changes them |
| `POST /shows/:id/substitutions` | Puts a `reserve` in a `student`'s place |
| `POST /shows/:id/removals` | Takes a `student` out. `repair` is `"leave_gap"`, `"respace"` or `"auto"` |
| `POST /shows/:id/additions` | Puts a `student` in. `place` is `"only_gap"`, `{"gap_at": {"x": 2, "y": 4}}` or `{"gap_near": 4}`, or to respace marcher 4's line, `{"before": 4}` or `{"after": 4}` |
| `PUT /shows/:id/drill` | Replaces the `drill`, to edit it or to go back to an earlier one |

The last four take `based_on`, the revision that you were looking at, and get 409 if it isn't the latest. Each can have `"preview": true` in its body. In a removal or an addition, `except` gives some formations another `repair` or `place`, by name. A change that would break a rule gets 422, with up to 100 `problems`.

Students may use the routes below, and see only what's their own.

| Route | What it does |
|-|-|
| `GET /accounts`, `GET /shows` | Lists a page. For the next one, pass the reply's `next` as `?after=` |
| `GET /shows/:id/sheets/:student` | Gives the sheet, marked against the student's record, or with `?since=N` against revision N |
| `GET /shows/:id/sheets/:student/text` | Gives the same for printing |
| `PUT /shows/:id/sheets/:student/seen` | Records that the student has learned `{"revision": N}` |
| `GET /shows/:id/behind` | Lists the marchers who are behind |

## Limits and upgrades

A show has up to 1,000 marchers and 200 formations, with coordinates from -1000 to 1000 and up to 10,000 counts in a move. `max_stride` goes up to 100 and `min_spacing` up to 10, and both are above 0 and given to a hundredth. Counting gaps, a line has up to 1,000 places and a formation up to 2,000. An upload may be up to 64 MiB. On the largest shows, choosing, previewing or listing who is behind takes several seconds.

**A request can get 503** if the database is away, or once it has waited for 30 s behind other work. Retry it under the same `idempotency-key` header. On four cores, with a token or a record each second, nothing was refused while 60 shows of 1,000 marchers and 200 formations were replaced at once, or 24 with uploads of 37 MB. With 44 of those, the changes were saved in 44 s, and 12 of the 43 small writes got 503.

**Stop every older copy before you start a newer one, and don't go back to an older build.** Nothing stops an older build from running on a newer one's database, and it silently drops what it doesn't know. One from before `min_spacing` saves a changed drill without that setting, so later changes can put marchers too close. Copies of the same build can share a database.

## What's proved and what's tested

**Every drill is checked before it's saved.** The check is proved to pass exactly the drills that keep these rules. Each marcher is listed once and has one spot in each formation, and nobody else has one. No two share a spot or are closer than `min_spacing`, and no straight move exceeds the stride limit. Each note on who follows whom names two different marchers, and nobody has two leaders. Formations have different names, and at most 2,000 places.

**These parts are proved:**
- Once each formation's repair or place is settled, a removal, a substitution or an addition keeps every line's endpoints and order, and leaves other lines alone. It puts a newcomer in that place, and repairs who follows whom as NOTES.md says.
- Leaving every gap, or substituting someone who isn't marching, can't make a drill fail the check.
- Given each formation's options and their scores, the search behind `auto` and `gap_near` finds the best series.
- The positions that are worked out for a sheet are the drill's. Given two sheets, the marks are exactly their differences.
- Of the students whose sheets it reads, the list of who is behind has just the marchers who have a mark.
- A change is saved only after the show was locked and found at `based_on`, and only if issuing its sheets succeeds. A preview is marked to be rolled back before it saves.

**The database checks at each commit** that no reserve is marching, that a show is at its highest revision, and that no revision or sheet is altered or deleted.

**The rest is only tested.** The proofs don't cover a call that panics or runs out of memory, what a SQL statement does, or the code between the proved parts. So it's only tested that:
- A change uses the student, repairs and places that were asked for, and a valid respacing or addition passes the check.
- `auto` and `gap_near` list and score their options correctly, and `auto` in every formation is never refused.
- The right drills, sheets, records and reserves are stored and found again, so that nobody is missing from the list of who is behind.
- A change is saved whole or not at all, and a preview leaves nothing behind and tells the truth, even under crashes and races.
- Students reach only what's their own, a new token ends the last, and a write that has a query changes nothing.
- Printed sheets and the other replies are right, and large shows and long histories stay quick.

`stet prove --thorough` runs the proofs. `stet test --thorough --scripts` runs the tests, two of which need `psql`.
