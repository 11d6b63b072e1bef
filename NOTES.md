# Notes

## Open questions
- **Can a line curve?** The spec speaks only of a line's endpoints and order. Here a line is straight, and its places are evenly spaced. An arc has to be drawn as several lines.
- **How far apart do two marchers have to be?** The spec only says that they don't share a spot. Here the grid is a quarter of a step, and two different grid points are two spots, though people couldn't stand that close. Paths that cross aren't looked for.
- **Does a follower walk the leader's path?** Here travel is the straight distance between two spots. A follower who goes round a corner walks further than what's checked.
- **May a drill be over the stride limit from the start?** The spec only has respacing refused. Here any drill or change that's over the limit is refused.

## Rules that must always hold
1. Every active marcher has exactly one spot in each formation, and nobody else has one.
2. No two marchers share a spot.
3. Nobody is asked to exceed the stride limit, arriving at a formation or leaving it.
4. Respacing keeps each line's endpoints and order, and moves nobody in another line.
5. Nobody is told to follow someone who isn't marching, or themselves, or two people.
6. A change is made to the whole show or not at all, and never overwrites a change that its author hasn't seen.
7. A student's sheet marks everything that changed for them, and no other student can read it.
