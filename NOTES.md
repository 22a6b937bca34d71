# Notes

## Open questions
There are none.

## Rules that always hold
1. Every line belongs to exactly one shape, and the counts match a plain pass.
2. A shape on the approved list is never flagged for being rare.
3. A rare or suspect shape that I haven't approved is always flagged, however few or many lines it
   has, and no other shape is.
4. Each finding includes a real line and its exact offset.
5. The slips that I'm told about really do turn the common shape into the rare one.
6. A flagged line is never its own evidence: a lost sign doesn't count as crossing zero.
7. I never get a report on part of a capture that looks like a report on all of it, except that a
   pipe that's cut short looks whole. A growing file's capture is what it had at the start.
8. The events come from the same reading that the table shows me, on every line of that shape.
9. `--reading`, `--suspect` and `--faults` never change the shapes, their counts, a finding's line
   and offset, or whether a shape that I didn't list is flagged. Nor does `--faults` change the
   events or the exit code.
10. With no shape rare, marking the last place of every reading changes no count of events. Marks
    take up columns, so `--reading` has to be as much wider.
11. Every finding is in exactly one fault, with its real line and exact offset, and no other shape
    is in any. A fault's count is the sum of its findings'.
12. A fault's bursts and verdicts are just what they'd be if all its lines had one rare shape, even
    if it has more lines than the limit for rare.
13. Every shape on every list that I give counts, or I get an error.
14. In a line of up to 1,000 bytes, if one slip or two that cost up to 4 together explain a finding
    and leave more than half unchanged, I never get a dearer explanation, or none.

They all hold from a file or a pipe, however long the capture is.

## Other rules
A usual shape is one that the capture has, and that's common or approved.

### Lines and lists
- A last line with no ending is a line, and so is an empty one.
- An approved shape that the capture doesn't have is listed as never seen. Such shapes come in the
  order in which they were given.
- With `--suspect`, the report's first line ends in `or is suspect.`, even if the list is empty.
- A list that can't be read, or has a byte that isn't a class's symbol, is an error that says which
  kind it is, and names its file if there are several of that kind. Nothing else is printed, even
  with `--shapes`. A CR LF is one ending for the error's line number.

### Explanations
- A tie in cost goes to the shape of the lines around the rare one, and then to the more common
  shape. Those are the line before its first, and the next line within 65,535 that has another shape
  or unit, or reaches or leaves zero.
- Slips have to leave more than half of the longer shape unchanged, not counting its ending. A
  symbol that only moved is unchanged. Slips that leave too little don't rule out others that leave
  enough, even dearer ones. But any start or end of a usual shape is explained, unless it's only an
  ending, and so are two joined lines.
- A line that never ended is two or more bytes that begin a usual shape and aren't only blanks and
  tabs, followed by a whole usual shape.
- A slip's columns are those of the usual shape, and count from 1.

### Readings and events
- The reading is the last number that has a decimal point or a unit, and isn't part of a date or a
  time. Its sign comes before it, and its unit after. A whole number takes no unit from beyond a tab
  or a semicolon.
- A digit after a slash is a marked place unless another digit follows it, or the rest of a date or
  a time. So `08.01/27` and `8.1/2/2027` are passed over.
- Reaching zero and leaving it both count as crossing it, since the printed sign can change at
  either.
- A change of range is a change in the number of decimal places, in the same unit.
- A line with no unit doesn't switch units. The switch lies between the two lines that show one.
- A line is near an event if it's between the two readings, or within the window on either side.

### Verdicts
- A shape's lines within two windows of each other are one burst, which is near an event if any of
  its lines is. The longer a burst is, the likelier that is to happen by luck, which for bursts of
  several lines is estimated on the high side.

### Faults
- A fault's name has its slips in the order of their columns, so the same two slips in the other
  order are another fault.
- A fault's findings come with the most lines first, and then the earliest. Where README.md doesn't
  give the order of two faults, they come in that order too, by their total and their earliest line.
  "Can't tell" doesn't move a fault up.
- A fault with more than six bursts shows where the first three and the last three begin.
