# Reviews

## 2027-01-09, at 71a1a6c: no bug found

**What I tried,** on two copies of the built program that shared one Postgres:
- 13,000 random changes to 1,300 small shows, each previewed first, against a separate model that tries every choice. Drills, notes, `chosen`, `moved`, `revised_sheets`, sheets and the staff's list of who is behind all agreed.
- Odd names, numbers, ids and query values, repeated and misspelled fields, and students and strangers on routes that aren't theirs.
- Racing removals, a reserve added while being drawn in, repeats under one key, 96 students recording at once, and five kills in the middle of a large change. Nothing was lost, doubled or half saved.
- The widest show with the longest names, its whole band replaced, and a show with 500 revisions. Alone, a change took at most 9 s, and the list of who is behind 3 s.
- Breaking the database's rules by hand, which it refused. The crash test passes under `--thorough` with no "Partly tested" line.

### For the owner to decide
1. **Someone who has learned nothing can drop off the list of who is behind.** In the ticket's show, record nothing: all four are listed with 3 formations. Change C's counts to 9, and each has 1. Change them back, and the list is empty. Likewise a reserve who is substituted in, out and in again isn't listed, and has no marks. This follows the rule that a student with no record knows their first sheet, but the list now hides them from staff. Should such a student stay listed until something is recorded? Recording revision 0 for them has that effect today.
2. **Small writes can keep a very large change from being saved.** Replace the drill of a show with 1,000 marchers and 200 formations, in lines of 50, with one that has other counts. Alone that takes 2.4 s. While one of those marchers is issued a token each second, it got 503 after 20 s, on both tries. On the widest show, editing a 96-marcher show every 5 s made one try take 45 s, and another get 503 after 55 s. Nothing is changed, and a show of 400 marchers and 100 formations wasn't affected. NOTES.md only warns of 503 when many very large changes are made at once. Is that acceptable at this size?
3. **`?preview=true` in the URL is ignored, and the change is saved.** `POST /shows/1/removals?preview=true` made revision 2 and issued sheets. README.md means it to go in the body, where a misspelled `preview` gets 400. Should it be refused in the URL?
4. **A student's list of who is behind has only their own entry.** In the ticket's new show, staff get four entries and Cy gets one. The ticket describes one list, and doesn't say that it's cut down for students. This is the open question in NOTES.md.

I also saw these gaps, which could hurt on the field, but which the owner has already accepted:
- Two marchers 4 steps apart can swap spots head-on, even with a `min_spacing` of 2.
- A follower whose leader turns a corner is allowed 8 steps of path in 6 counts at a stride of 1, since the straight distance is 5.66.
- A change of leader from "Alex" to "Alex " with a space prints as `Alex  (was Alex)`.
- One member of staff can issue another's token, which locks the other out, and then act as them.
