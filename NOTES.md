# Notes

## Open questions
SPEC.md is a short brief. These are the answers that the program assumes.

- **Can three or four slips explain a finding?** No. An explanation has one slip or two, and rule 17
  is about those, though three moves would cost only 3.
- **Are all dearer slips looked for?** No. If two cost over 4 together and both touch more than two
  symbols, they may be run together, and can then leave too little unchanged to explain the line.
- **Which classes are there?** Digit, capital, small letter, blank, tab, CR, LF, other control byte
  and non-ASCII byte. Each punctuation mark is a class of its own, so that a wrong sign or a comma
  for a point shows. The line's ending is part of its shape, so that a lost CR shows too.
- **How rare is rare?** At most one line in 10,000, rounded up, so a shape that occurs once is
  always rare. The user can set another count.
- **Does touching zero count as crossing it?** Yes. Reaching zero and leaving it both count, since
  the printed sign can change at either.
- **Is a common shape that isn't approved a finding?** Only if it's suspect. Otherwise it's listed
  as common.

## Rules that always hold
1. Every line belongs to exactly one shape, and the counts match a plain pass.
2. A shape on the approved list is never flagged for being rare.
3. A rare shape that I haven't approved is always flagged, even if it occurs only once.
4. Each finding includes a real line and its exact offset.
5. The slips that I'm told about really do turn the common shape into the rare one.
6. A faulty line is never its own evidence: a lost sign doesn't count as crossing zero.
7. I never get a report on part of a capture that looks like a report on all of it. A growing
   file's capture is what it had at the start.
8. The events come from the same reading that the table shows me, on every line of that shape, from
   a file or a pipe, however long the capture is.
9. `--reading` never changes the shapes, their counts, which of them are findings, or a finding's
   line and offset.
10. With no shape rare, marking the last place of every reading changes no count of events. Marks
    take up columns, so `--reading` has to be as much wider.
11. Every finding is in exactly one fault, with its real line and exact offset, and no other shape is
    in any. A fault's count is the sum of its findings'.
12. A fault's bursts and verdicts are just what they'd be if all its lines had one rare shape, from a
    file or a pipe.
13. `--faults` never changes which shapes are rare, the events or the exit code. A fault with more
    lines than the limit for rare is still shown, and is never its own evidence.
14. Having many lines never keeps a suspect shape from being a finding, from a file or a pipe.
15. `--suspect` never changes the shapes or their counts, or whether a shape that I didn't list is a
    finding.
16. Every shape on every list that I give counts, or I get an error.
17. In a line of up to 1,000 bytes, if slips that cost up to 4 explain a finding and leave more than
    half unchanged, I never get a dearer explanation, or none.

## Other rules
- A last line with no ending is a line, and so is an empty one.
- Findings, suspect or not, come with the fewest lines first, and then in the capture's order. Each
  shows its shape's first line.
- An approved shape that the capture doesn't have is listed as never seen, and explains nothing.
  Such shapes come in the order in which they were given.
- A suspect shape is rare in all of these rules. One that the capture doesn't have isn't mentioned.
- With `--suspect`, the report's first line ends in `or is suspect.`, even if the list is empty.
- An approved or suspect list that can't be read, or has a byte that isn't a class's symbol, is an
  error that says which kind it is, and names its file if there are several of that kind. Nothing
  else is printed, even with `--shapes`. A CR LF is one ending for the error's line number.
- A rare shape is explained by one or two slips from a common or approved shape. A slip costs 1, and
  1 more for each symbol that's added, lost or replaced, and the cheapest is chosen. A tie goes to
  the shape of the lines around it, and then to the more common shape. Those are the line before its
  first, and the next line within 65,535 that has another shape or unit, or reaches or leaves zero.
- Two slips are always told apart if they cost up to 4 together, in a line of up to 1,000 bytes.
  Dearer ones may be run together if both touch more than two symbols.
- A shape is left unexplained unless more than half of the line is unchanged, not counting its
  ending. A symbol that only moved is unchanged. But any start or end of a usual shape is explained,
  unless it's only an ending, and so are two joined lines.
- That half is of the longer of the two shapes. Slips that leave too little unchanged don't rule out
  others that leave enough, even dearer ones.
- A line that never ended is two or more bytes that begin a usual shape, followed by a whole usual
  shape. Its price is in README.md. Only shapes that the capture has count toward that.
- Bytes that are only blanks and tabs are never a line that didn't end. They're ordinary slips.
- A slip's columns are those of the usual shape, and count from 1.
- The reading is the last number that has a decimal point or a unit, and isn't part of a date or a
  time. Its sign comes before it, and its unit after. A whole number takes no unit from beyond a tab
  or a semicolon.
- A digit after a slash is a marked place unless another digit follows it, or the rest of a date or
  a time. So `08.01/27` and `8.1/2/2027` are passed over.
- A change of range is a change in the number of decimal places, in the same unit.
- Events are read from common and approved lines only. `-0.00` is zero.
- A line with no unit doesn't switch units. The switch lies between the two lines that show one.
- A line is near an event if it's between the two readings, or within the window on either side.
- A shape's lines within two windows of each other are one piece of evidence, a burst, which is near
  an event if any of its lines is. The longer a burst is, the likelier that is to happen by luck.
- A shape coincides with an event if luck would put as many of its bursts near one less than once in
  100. If fewer are near, it "could be chance", and if none is, the answer is "no". For bursts of
  several lines, luck is estimated on the high side.
- "Can't tell" only ever replaces a "no" for crossing zero, and doesn't move a fault up the order.
  The line that it goes by still counts toward no event.
- A fault's name has its slips in the order of their columns, so the same two slips in the other
  order are another fault.
- A fault's findings come with the most lines first, and then the earliest. Faults of one class come
  in that order too, by their total and their earliest line.
- A fault with more than six bursts shows where the first three and the last three begin.
