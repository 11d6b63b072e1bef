# Notes

## Rules that must always hold
1. Every active marcher has exactly one spot in each formation, and nobody else has one.
2. No two marchers of a formation share a spot, or are closer than the drill's `min_spacing`. Removals, substitutions and additions keep that setting.
3. Nobody is asked to exceed the stride limit, arriving at a formation or leaving it, whether by an upload or by a change.
4. Respacing keeps each line's endpoints and order, and moves nobody in another line.
5. Nobody is told to follow someone who isn't marching, or themselves, or two people.
6. A change is made to the whole show or not at all, and never overwrites a change that its author hasn't seen.
7. A student's sheet marks everything that differs from the revision that it names. Unless another is asked for, that's the one in their record, however many changes came between. No other student can read the sheet, or read or alter the record.
8. A show's reserve is never also marching in it.
9. A stored revision or sheet is never altered or deleted.
10. An account has at most one token that works.
11. A drill that's saved can be uploaded again, just as it's served.
12. A preview changes no drill, sheet, reserve or record, and tells exactly what the same request would do if it were sent next without `preview`.
13. Where a repair or a place is left to the service, it takes the best choice that works, and says `no_workable_choice` only when none does. Removing a marcher with `auto` in every formation is never refused.
14. The list of who is behind has just the marchers whose sheets the caller can read and have something marked since their record, or since revision 0 if they have none. So a marcher leaves it only by a record of their latest positions, or by leaving the show. Each entry agrees with that sheet, and asking for the list changes nothing.
15. A write that has a query changes nothing.
16. A show's changes stay quick, however long the other shows' histories are, with no upkeep of the database by hand.
17. A large change is saved while others edit a small show, issue tokens or make records about once a second, and so are their writes.

## Other rules

### Drills
- A place goes to the nearest grid point, or if it's halfway between two, to the higher. Distances are shown rounded up to a hundredth of a step.
- A move that's exactly at the stride limit is allowed. With 0 counts nobody may move, and the first formation's counts limit nothing.
- Spacing is compared exactly, with no rounding. Marchers may be exactly `min_spacing` apart, and gaps don't count. Each pair that's closer is `too_close`, but two on one point are just a `shared_spot`.
- To have no `min_spacing`, leave it out, since `null` gets 400. Replacing a drill replaces that setting too.
- Followers may form a ring, and several may follow one leader.

### Changes
- A change is judged once all of its formations have been changed, so a move between two respaced formations is measured between the new spots.
- Respacing a line closes all of its gaps, including older ones. It's refused (`line_too_short`) if one marcher would be left to hold both endpoints. If nobody is left, as with a soloist, the line stays as gaps.
- A substitution, leaving a gap or filling one moves nobody else.
- `only_gap` is refused in a formation that has several. Where several gaps lie on the point that's asked for, a newcomer fills the first in the formation's list.
- An addition that would take a formation past 2,000 places is refused (`too_many_places`). The newcomer can fill one of its gaps instead.
- A substitute has to be one of the show's reserves, but any student can be added. A reserve who starts marching stops being one, and someone who leaves doesn't become one.
- A leaver's followers follow the leaver's leader. Their notes are dropped if there's none, or if they'd follow themselves. A substitute takes over the leaver's notes.
- A newcomer between two marchers, one of whom follows the other, is put between them in the chain. At the end of a line, they extend the chain if the two nearest marchers are in one: a new head takes over the old head's leader, and a new tail all of the old tail's followers, even in other lines. Otherwise they get no note. If those two follow each other, a newcomer between them leads the later one in the line, and one at the end leads the nearer.

### Choosing
- `auto` prefers the fewest moves in which someone who stood still now has to travel. A move counts once, however many that is, and the leaver doesn't count. Then it prefers the most formations respaced, and then respacing in the earliest formation where two choices differ. It leaves the gap where fewer than two marchers are left in the line.
- `gap_near` prefers the least total distance to the named marcher's spot in each formation, with each distance rounded up to a hundredth. Then it prefers the gap that's listed first in the earliest formation where two choices differ. Its `not_marching` names the first formation that it applies to, and comes before that formation's `no_such_gap`.
- Both can be given for a whole change or in `except`. The reply's `chosen` has each formation that was left to the service, as `except` would take it. If `except` overrides them in every formation, nothing is left to it.
- If no choice works, the one problem is `no_workable_choice`, in the first formation that no choice gets through. That's so even for a rule that's broken in a formation that was given outright, such as `too_many_places`.
- An account that isn't a student's is only noticed once a drill keeps the rules, so `no_workable_choice` comes before `not_a_student`.

### Previews
- A preview's reply is the real one with `"preview": true`, the `drill` as it would be served, and `moved`. That has each marcher who'd have a new or different spot, in order of id, with the number of such `formations`.
- `moved` counts spots alone, against the latest revision. A change of counts, leader or order, or a dropped formation, revises a sheet but moves nobody.
- A preview doesn't use up its `idempotency-key`. Each repeat is worked out afresh, and the real request can follow under the same key. Once a real request has used a key, a preview under it gets 409, as any different request does.

### Sheets and records
- A revision issues a sheet to just those whose positions it changes, including whoever leaves. They're the reply's `revised_sheets`.
- Sheets match formations by name, so one that's renamed shows as dropped and new.
- Just two revisions are compared, so a change that's later undone isn't marked unless a revision that had it was recorded.
- With no record, a sheet is compared with the student's first, and if that's still their only one, everything is new. So it may mark less than the list of who is behind counts for them. Reading a sheet records nothing.
- A record names a revision from 0 to the show's latest, and replaces the student's last in that show, even a higher one. For a sheet that the caller can't read it gets 404, whatever the body says.
- The list of who is behind is in order of id, all in one reply. An entry's `since` is the revision that's compared with, and `formations` counts those marked as changed, new or dropped.
- A student who has left can still read their own sheet, on which every formation that they had is dropped, and their own list, which is empty. Their record stays if they come back. A reserve has no sheet until they march, so they can't have a record or ask who is behind.
- A printed name that another student's account has too, in any show or none, gets its id, as in `Alex #12`. Only exactly equal names do, and a student who is really named "Alex #12" gets none. So a change of leader from "Alex" to "Alex " with a space after it prints as `Alex  (was Alex)`.

### Accounts and requests
- One server is for one band, and all staff share all shows. Accounts and shows are never deleted.
- Staff trust one another. One can issue another's token, which locks the other out, and then act as them, so a revision's `made_by` rests on that trust.
- The admin's token is only replaced by changing ADMIN_TOKEN. Asking for a new one gets 409.
- A student who has a sheet may see the show's latest revision number, so they can tell that it has changed, but not for whom. Their printed sheet names those they follow, and an id after a name tells them that some other student has it.
- A POST, PUT or DELETE that has a query, even a bare `?`, gets 400. That comes after a 401 or a 403, and before a 404 or a 405. On a path that has no such route, a caller with no token gets 401. A read ignores names in its query that it doesn't know.
- Changes to one show's drill or reserves take turns, and a copy of the server that freezes during one holds up the others for up to 30 s. Other writes don't make a change start again, though a new token for one of its marchers may wait until it's saved.
