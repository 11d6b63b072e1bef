# Reviews

## 2027-01-09, at 2d87618: one bug

### Bug: after earlier shows, changes to a new one take minutes, and then can't be made at all
**Input.** Use an empty Postgres 15 with its default settings, and one caller.
1. Add 1,000 students. Store a show with one formation, in which they all stand in a line from 0, 0 to 999, 0, with `max_stride` 1 and 1 count.
2. Replace its drill 399 times, each with one more count, so that everyone gets a new sheet. None takes over 0.2 s.
3. Wait two minutes, so that Postgres updates its statistics, as it does by itself.
4. Store the same drill as a second show, and replace that one in the same way.

**The right answer** is 200 in a fraction of a second, as for the first show. README.md gives seconds even with 200 formations, and no limit on shows or revisions.

**What it did.** Each change was slower than the last: revision 5 took 3 s, revision 10 took 18 s, and revision 24 took 118 s. Revision 25 got 503 after 120 s, and so did a `leave_gap` removal and its preview. Nothing was lost, but the show was stuck at revision 24. After I ran `analyze sheet` by hand, the same removal took 0.06 s.

Smaller bands are slowed too. In the same steps, with 100 revisions in each earlier show:

| Marchers | Formations | Earlier shows | Their slowest change | A change to the new show |
|-|-|-|-|-|
| 300 | 20 | 6 | 0.08 s | 8 s at revision 21, and 45 s at 51 |
| 96 | 40 | 10 | 0.05 s | 6 s at revision 51, and 18 s at 91 |

### What else I tried, and found right
- Years of use: paging through 2,100 accounts, 230 shows and 250 revisions, with other lists' cursors too, and drawing in 1,000 reserves at once.
- Rehearsal load on a show of 1,000 marchers and 200 formations: records, sheets, lists and previews during a change, 200 students at once, and 20 staff lists at once.
- Databases from two earlier builds (254130d and d49851b), a dump and restore, a new ADMIN_TOKEN, and a token replaced through another copy of the server.
- 150 changes retried under their keys while 109 database connections were cut. Each was saved once, with all of its sheets.
- One key used for two shows or by two callers, the longest replies repeated, control characters in names, 60 MB of junk as an upload, and a band with nobody left.

### For the owner to decide
Both need an earlier build, so I didn't count them as bugs.
1. **A build from before `min_spacing` silently drops it.** I left d49851b running beside this one, on one database. A substitution through it got 200, and saved the drill without its `min_spacing`. Should README.md warn against running an older build once this one has started?
2. **A show that the first build let grow past 2,000 places can have an `auto` removal refused,** despite rule 15. With 254130d, add a marcher by `after` to a formation of 2,000 places. With this build, removing its soloist by `auto` gets `no_workable_choice`, which doesn't say why. Is any such show stored?

## 2027-01-09, at 71a1a6c: no bug found

**What I tried,** on two copies of the built program that shared one Postgres:
- 13,000 random changes to 1,300 small shows, each previewed first, against a separate model that tries every choice. Drills, notes, `chosen`, `moved`, `revised_sheets`, sheets and the staff's list of who is behind all agreed.
- Odd names, numbers, ids and query values, repeated and misspelled fields, and students and strangers on routes that aren't theirs.
- Racing removals, a reserve added while being drawn in, repeats under one key, 96 students recording at once, and five kills in the middle of a large change. Nothing was lost, doubled or half saved.
- The widest show with the longest names, its whole band replaced, and a show with 500 revisions. Alone, a change took at most 9 s, and the list of who is behind 3 s.
- Breaking the database's rules by hand, which it refused. The crash test passes under `--thorough` with no "Partly tested" line.

### For the owner to decide
1. **Someone who has learned nothing can drop off the list of who is behind.** In the ticket's show, record nothing: all four are listed with 3 formations. Change C's counts to 9, and each has 1. Change them back, and the list is empty. Likewise a reserve who is substituted in, out and in again isn't listed, and has no marks. This follows the rule that a student with no record knows their first sheet, but the list now hides them from staff. Should such a student stay listed until something is recorded? Recording revision 0 for them has that effect today.
2. **Small writes can keep a very large change from being saved.** Replace the drill of a show with 1,000 marchers and 200 formations, in lines of 50, with one that has other counts. Alone that takes 2.4 s. While one of those marchers is issued a token each second, it got 503 after 20 s, on both tries. On the widest show, editing a 96-marcher show every 5 s made one try take 45 s, and another get 503 after 55 s. Nothing is changed, and a show of 400 marchers and 100 formations wasn't affected. NOTES.md only warns of 503 when many very large changes are made at once. Is that acceptable at this size?
3. **`?preview=true` in the URL is ignored, and the change is saved.** `POST /shows/1/removals?preview=true` made revision 2 and issued sheets. README.md means it to go in the body, where a misspelled `preview` gets 400. Should it be refused in the URL?
4. **A student's list of who is behind has only their own entry.** In the ticket's new show, staff get four entries and Cy gets one. The ticket describes one list, and doesn't say that it's cut down for students. This is the open question in NOTES.md.

I also saw these gaps, which could hurt on the field, but which the owner has already accepted:
- Two marchers 4 steps apart can swap spots head-on, even with a `min_spacing` of 2.
- A follower whose leader turns a corner is allowed 8 steps of path in 6 counts at a stride of 1, since the straight distance is 5.66.
- A change of leader from "Alex" to "Alex " with a space prints as `Alex  (was Alex)`.
- One member of staff can issue another's token, which locks the other out, and then act as them.
