# Notes

## Open questions
SPEC.md is a short brief. These are the answers that the program assumes.

- **Which classes are there?** Digit, capital, small letter, blank, tab, CR, LF, other control byte
  and non-ASCII byte. Each punctuation mark is a class of its own, so that a wrong sign or a comma
  for a point shows. The line's ending is part of its shape, so that a lost CR shows too.
- **How rare is rare?** At most one line in 10,000, rounded up, so a shape that occurs once is
  always rare. The user can set another count.
- **What is a change of range?** A change in the number of decimal places, in the same unit. A
  balance that keeps its places and only takes coarser steps isn't seen to change range.
- **Does touching zero count as crossing it?** Yes. Reaching zero and leaving it both count, since
  the printed sign can change at either.
- **Is a common shape that isn't approved a finding?** No. It's listed as common.

## Rules that always hold
1. Every line belongs to exactly one shape, and the counts match a plain pass.
2. A shape on the approved list is never flagged for being rare.
3. A rare shape that I haven't approved is always flagged, even if it occurs only once.
4. Each finding includes a real line and its exact offset.
5. The slips that I'm told about really do turn the common shape into the rare one.
6. A faulty line is never its own evidence: a lost sign doesn't count as crossing zero.
7. I never get a report on part of a capture that looks like a report on all of it.
