# Notes

## Open questions
None.

## Rules that must always hold
1. Every active marcher has exactly one spot in each formation, and nobody else has one.
2. No two marchers share a spot.
3. Nobody is asked to exceed the stride limit, arriving at a formation or leaving it, whether by an upload or by a change.
4. Respacing keeps each line's endpoints and order, and moves nobody in another line.
5. Nobody is told to follow someone who isn't marching, or themselves, or two people.
6. A change is made to the whole show or not at all, and never overwrites a change that its author hasn't seen.
7. A student's sheet marks everything that differs from the revision that it names. Unless another is asked for, that's the one recorded for them, however many changes came between. No other student can read the sheet, or read or alter the record.
8. A show's reserve is never also marching in it.
9. A stored revision or sheet is never altered or deleted.
10. An account has at most one token that works.
11. A drill that's saved can be uploaded again, just as it's served.
12. No saved drill has two marchers of one formation closer than its `min_spacing`. Removals, substitutions and additions keep that setting.
13. A preview changes no drill, sheet, reserve or record, and tells exactly what the same request would do if it were sent next without `preview`.
14. Where a repair or a place is left to the service, it takes the best choice that works, and says `no_workable_choice` only when none does.
15. Removing a marcher with `auto` in every formation is never refused.
16. The list of who is behind has just the marchers whose sheets the caller can read and have something marked since their record, or since revision 0 if they have none. Each entry agrees with that sheet, and a student's list has only their own.
17. Asking for that list records nothing and changes nothing.
18. A show's changes stay quick, however long the other shows' histories are, with no upkeep of the database by hand.
19. A marcher leaves the list of who is behind only when a record shows that they know their latest positions, or they stop marching.
20. A write that has a query changes nothing.
21. A large change is saved while others edit a small show, issue tokens or make records about once a second, and so are their writes.

## Other rules
- Lines are straight, so an arc is drawn as several.
- Travel is measured straight, for followers too, and paths that cross aren't looked for.
- A drill without `min_spacing` only needs its marchers on different grid points. To have none, leave it out: `null` gets 400. Replacing a drill replaces that setting too.
- Spacing is compared exactly, with no rounding. Marchers may be exactly `min_spacing` apart, gaps don't count, and two on one point are just a `shared_spot`.
- Staff trust one another, and may issue each other's tokens. A revision's `made_by` rests on that trust.
- Respacing a line closes all of its gaps, including older ones.
- Respacing is refused (`line_too_short`) if one marcher would be left to hold both endpoints. If nobody is left, as with a soloist, the line stays as gaps.
- A change is judged once all of its formations have been changed, so a move between two respaced formations is measured between the new spots.
- A move that's exactly at the stride limit is allowed. With 0 counts nobody may move, and the first formation's counts limit nothing.
- A place that falls halfway between two grid points takes the higher. Distances are shown rounded up to a hundredth of a step.
- Followers may form a ring, and several may follow one leader. When a leader who follows nobody leaves, their followers' notes are dropped.
- A newcomer between two marchers, one of whom follows the other, is put between them in the chain. At the end of a line, they extend the chain if the two nearest marchers are in one: a new head takes over the old head's leader, and a new tail all of the old tail's followers, even in other lines. Otherwise they get no note. If those two follow each other, a newcomer between them leads the later one in the line, and one at the end leads the nearer.
- Where several gaps lie on the point that's asked for, a newcomer fills the first in the formation's list.
- `auto` counts a move once, however many who stood still now have to travel in it. The leaver doesn't count.
- `gap_near` measures to the named marcher's spot in that formation. Its `not_marching` names the first formation that it applies to, and comes before that formation's `no_such_gap`.
- An account that isn't a student's is only noticed once a drill keeps the rules, so `no_workable_choice` comes before `not_a_student`.
- If anything is left to the service, a rule that's broken in a formation that was given outright is `no_workable_choice` too, even `too_many_places`. If `except` overrides `auto` or `gap_near` in every formation, nothing is left to it.
- A preview doesn't use up its `idempotency-key`. Each repeat is worked out afresh, and the real request can follow under the same key. Once a real request has used a key, a preview under it gets 409, as any different request does.
- `moved` counts spots alone, against the latest revision. A change of counts, leader or order, or a dropped formation, revises a sheet but moves nobody.
- A substitute has to be one of the show's reserves, but any student can be added. A reserve who starts marching stops being one, and someone who leaves doesn't become one.
- Sheets match formations by name, so one that's renamed shows as dropped and new.
- A student who has left can still read their own sheet, on which every formation that they knew is dropped. Their record stays if they come back. A reserve has no sheet until they march, so nothing can be recorded for them.
- A student who has left can still ask who is behind, since they have a sheet. Their list is empty.
- A bare `?` after a write's path counts as a query. The 400 for a query comes before a 404 or a 405, and on a path that has no such route, a caller with no token gets 401.
- Recording a revision for a sheet that the caller can't read gets 404, whatever the body says.
- Only exactly equal names get ids on a printed sheet. So "Alex" and "Alex " with a space after it get none, and nor does a student who is really named "Alex #12".
- A student who has a sheet may see the show's latest revision number, so they can tell that it has changed, but not for whom. Their printed sheet names those they follow, and an id after a name tells them that some other student has it.
- An addition that would take a formation past 2,000 places is refused (`too_many_places`). The newcomer can fill one of its gaps instead.
- A copy of the server that freezes during a change holds up other changes to that show for up to 30 s.
- All staff share all shows: one server is for one band. Accounts, shows and revisions are never deleted.
