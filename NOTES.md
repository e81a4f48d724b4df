# Notes

## Open questions
- **Is a founder's parentage "unknown"?** Every pedigree starts somewhere, so flagging founders would flag every answer. A plant that is uploaded as a `founder` is taken as unrelated base stock, and isn't flagged. To have it flagged, upload it as a `cross` with no parents.
- **What makes a pair "promising"?** Each search gives its candidates' scores, and a pair is as good as the sum of its two.
- **Who may connect?** SPEC.md has no users. So there's no sign-in, every client may read and correct every pedigree, and the server listens only on the loopback address.

## Rules that must always hold
1. A kinship is the exact fraction that the pedigree gives, selfing included, and is the same in either direction.
2. A clone gets the same answers as the plant that it was taken from.
3. No plant is ever its own ancestor. A change that would make one so is refused, and changes nothing.
4. A search offers every pair below my limit, once and best first, and no pair at or above it.
5. An answer that rests on an unknown parent says so.
6. Once a correction is confirmed, it's kept, and no answer is worked out from the old parentage. Only the calls that it affects start again.
7. A quick question doesn't wait for a long search to finish.
