# Notes

## Open questions
- Should a nearly full server refuse a large correction before it tries to save it? Today the store may take one that leaves no memory for its reply, so the client gets `outcome_unknown`, or a reset connection. That fails test/changes_on_a_full_server.py in about one run in twenty on a busy machine. Refusing early should prevent it, but would also refuse some corrections that are saved today.

## Rules that must always hold
1. Every kinship, a plan's group kinship included, is the exact fraction that the pedigree gives, with selfing counted. It's the same in either direction.
2. A clone gets the same answers as the plant that it was taken from.
3. No plant is ever its own ancestor, and every parent that a record names is in its pedigree. A change that would break that is refused, so a misspelled parent is never taken as unknown.
4. A search offers every pair below my limit, once and best first, and no pair at or above it.
5. An answer that rests on an unknown parent says so.
6. Once a change is confirmed, it's kept, even after a crash, and no answer comes from the old records. So no kinship, pair, plan or `cannot_fix` rests on parentage that I've corrected, or on a plant that I've removed and not uploaded again. Only the calls that a change affects start again.
7. A quick or medium question never waits for a slow question, a search or a plan to finish, and a quick one doesn't wait for medium ones. README.md gives the limits of each.
8. A search gives just the replies that it would if I had rounded its scores myself.
9. A plan has every fixed cross. It has none that's barred, repeated or at or above my limit, and overuses no plant or family, under any clone's name.
10. A plan is short only if no further cross could be added to it.
11. An upload, a correction or a removal is saved whole or not at all. One that's refused has changed nothing, unless the reason is `outcome_unknown`.
12. A correction never makes a known parent unknown just because I left a field out.
13. How much memory a call has never changes its pairs, their order or a kinship.

## Other rules
- Names are compared and sorted byte for byte, so "Ace" and "ace" are different plants. `unknown_parents` is in that order.
- A `founder` isn't flagged. To have a plant flagged, upload it as a `cross` with no parents.
- Two unknown parents are never the same plant, except that a selfed plant's one parent gave both of its gene copies.
- An upload may repeat a recorded plant, but only with the same origin, so an old upload can't undo a correction. It does bring back any of its plants that were removed, with the origins that it gives.
- A change that alters nothing keeps the revision, and restarts nothing. If two tools correct one plant, the later correction stands.
- A call restarts even if its answer comes out the same, as when a removed plant has been uploaded again by the time that the call looks.
- A question that's waiting in line has begun nothing, so a correction or a removal doesn't restart it. It's answered, or refused, from the new records.
- A removal is `still_needed` even if the parent that's needed is a clone. Of the plants that would stay and that name a removed one, it gives the first in byte order, and its seed ahead of its pollen.
- A score that's over the limit or isn't a number refuses its search or plan as `invalid`. `detail` gives the first such candidate by its position from 0, as in `candidates[2].score`.
- Candidates whose scores round alike keep the order of the request. Pairs with equal totals go in the order of their better plants.
- A plan's optional fields, and a candidate's own `uses`, may be null, which is the same as leaving them out.
- A cross of two clones of one plant is in that plant's family once, as a selfed plant is. A plant isn't in its own family.
- A barred pair may be listed twice, or pair a plant with itself or its clone, which bars nothing.
- A plan with several unrecorded names is refused for the first, looking at `candidates`, then `fixed`, then `barred`.
- A call sees every change that was sent ahead of it on its connection, and may see later ones.
- `more` and `cancel` for a call that isn't open are ignored. Any other line with an open call's id, even a malformed one, closes the connection.
- A last line that has no line break may have been cut off, so it isn't run, and gets no reply.
- A call that outgrows its own memory is `unavailable`, and not `too_large`, if the server ran short at any time while it ran. Asking again settles which it is.
- A shutdown finishes a change that has begun, and drops the open questions.
