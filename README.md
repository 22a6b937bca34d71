# shape-survey

A laboratory balance that runs for weeks prints millions of readings, and a faulty firmware may
misplace a sign in just one of them. This command finds such lines in a capture of that output.

It reduces each line to its *shape*, by replacing each byte with its class, and counts the lines of
each shape. It explains each rare shape as a *slip* from a common one, and shows whether it
coincides with an *event*, which is crossing zero, changing range or switching units.

## Survey a capture
Run these commands in the project's folder. They build the program, make up the capture of a balance
with a faulty firmware, and survey it.

    stet build -o tmp/shape-survey
    python3 test/balance.py 500000 > tmp/capture
    tmp/shape-survey tmp/capture

The report lists the common shapes and the events. Then it flags each rare shape with a *finding*.
This capture has six findings, and here is the second:

    Finding 2: 1 line
      first line       "US,   +27.005 g \r\n"
      found at         offset 2767474, line 153749
      shape            AA,___+99.999_a_RN
      slipped from     AA,+___99.999_a_RN  (71,045 lines)
      slip             a plus sign moved from column 4 to 7
      crossing zero    coincides: 1 of 1 near, against 0.46% of all lines
      changing range   no
      switching units  no

One line has its sign three columns late. It's near a crossing of zero, as very few lines are, so
that's the place to look in the firmware. The offset counts bytes from 0.

A shape has one symbol for each byte of the line, including its ending:

| Symbol | The byte is |
|-|-|
| `9` | a digit |
| `A`, `a` | a capital, a small letter |
| `_`, `T` | a blank, a tab |
| `R`, `N` | a CR, an LF |
| `C` | another control byte |
| `X` | outside ASCII |
| `U`, `H` | an underscore, a `#` |
| any other punctuation | that same mark |

## Options
With no file, or with `-`, the program reads standard input.

| Option | Meaning |
|-|-|
| `--approved FILE` | The shapes on this list are never flagged. |
| `--suspect FILE` | The shapes on this list are flagged however common, unless they're approved. |
| `--rare LINES` | A shape with at most this many lines is rare. The default is 1 in 10,000, rounded up. |
| `--window LINES` | This many lines on each side of an event are near it. The default is 3. |
| `--reading FROM-TO` | These columns have the reading. The default is the whole line. |
| `--faults` | The findings are gathered into faults. This can't be used with `--shapes`. |
| `--shapes` | Only the shapes and their counts are listed. |
| `--cr` | Lines end with CR alone, and not with LF or CR LF. |

The program exits with 0 if there are no findings, 1 if there are, 2 for a bad argument, a file that
can't be read or a capture of no bytes, and 3 if the report couldn't be written. If its reader goes
away, as `head` does, it exits with 141.

## Check the reading
The events come from each line's reading. The table of common and approved shapes shows what was
taken for that, or says `reads nothing`, so check it first. Here it's the temperature:

    echo '- 1.000 g  21.5 C' | tmp/shape-survey --rare 0

    lines  status  shape               first line
        1  common  -_9.999_a__99.9_AN  "- 1.000 g  21.5 C\n"  reads 21.5 C

Add `--reading 1-10`, and that line `reads -1.000 g`. The sign, number and unit are looked for in
just those columns, as if they were the whole line. Columns count bytes from 1 and include both
ends, and a shorter line gives those that it has. A slip outside them is still found.

A balance for use in trade marks its last place. `1.23[4] g` and `1.23/4 g` both read as `1.234 g`
does, and the table shows them as they're printed.

## Approve or suspect a shape
To stop a shape from being flagged, put it on an approved list, which has one shape on each line.
Start from a list of all the shapes, and delete the wrong ones before you use it.

    tmp/shape-survey --shapes tmp/capture > tmp/approved
    tmp/shape-survey --approved tmp/approved tmp/capture

A wrong shape may be too common to be rare. Put it on a suspect list, which has the same form, and
it counts as rare however many lines it has. So it gets a finding, no other is said to have slipped
from it, and its lines aren't read for events. A suspect shape that the capture doesn't have isn't
mentioned. A shape that's on both lists stays approved, so take it off that list to have it flagged.

    echo 'AA,___+99.999_a_RN' > tmp/suspect
    tmp/shape-survey --suspect tmp/suspect tmp/capture

In a list, a `#` begins a comment. A CR, an LF or a CR LF ends a line and its comment, with or
without `--cr`. Both options may be given several times. All of an option's lists count, in any
order, as if they were one, and a bad one among them is an error.

## Gather the findings into faults
One slip can be spread over many findings, by unit and width. `--faults` gathers the findings that
have the same name into a *fault*, and judges their lines together, as if they all had one shape.
This is the first of the sample capture's five faults:

    tmp/shape-survey --faults tmp/capture

    Fault 1: a point is missing (3 lines in 2 shapes)
      bursts at line   38429, 172836, 288138
      crossing zero    no
      changing range   coincides: 3 of 3 near, against 0.21% of all lines
      switching units  no
      finding 5        2 lines  offset 691704, line 38429  "US,+   58900 g \r\n"  coincides with changing range
      finding 3        1 line  offset 5186475, line 288138  "US,+   30170 ct\r\n"  coincides with changing range

Lines that come close together are one *burst*. A finding keeps its number, and its row says what it
coincides with on its own. It takes the first of these names that fits:

1. It's `a line never ended` if it follows such a line.
2. It's `stray bytes` if it has more control and non-ASCII bytes than the shape that it slipped
   from, or has any and is unexplained.
3. It's `unexplained` if it slipped from no shape.
4. Otherwise its name is its slips, without their columns.

Faults that coincide with an event, or in which a sign moved, come first, and `stray bytes` is
always last.

## How a finding is explained
A rare shape is explained from a common or approved one that the capture has, and the cheapest
explanation wins. A slip costs 1, and 1 more for each symbol that's added, lost or replaced.

A whole line may also be joined to one before it that never ended. That costs 2 if the first has all
of a common or approved shape up to its ending, as when only an LF was lost. A shorter start costs
1, and 1 more for each byte, up to 5.

## How a finding is judged
For each event, the verdict is `no` if none of the finding's lines is near it. It's `coincides` if
luck would put as many of its bursts there less than once in 100, and otherwise it's
`could be chance`. So among thousands of findings, some will coincide by luck alone.

Flagged lines don't count toward events, so a dip below zero isn't seen if all its lines are
flagged. In place of `no`, crossing zero then says `can't tell: its first line reads below zero`.
That's when the finding's first line is below zero, read as the table would read it, and the last
reading before it on a common or approved line is zero or above, or there's none. `-0.00` is zero. A
fault goes by its own verdict and its earliest line.

NOTES.md has the finer rules for explanations, readings and verdicts.

## What's proved
The proofs are about runs that finish, and don't rule out a panic. They cover what a finding or a
fault holds, but not the words and figures that are printed for it. They compare the program with
the plain passes in src/plain_pass.stet and src/plain_events.stet. `stet prove` checks them.

- **Counts.** Each line of a file is counted once, under its own shape, whether the file is named or
  given by `< FILE`. That covers the vector lookups. It assumes that the file doesn't change while
  it's read, and that Stet's library hands back each core's part of it in order.
- **Pipes.** A pipe on standard input is read until it closes, and as many bytes are counted as it
  gave. That they're the very same bytes is only tested.
- **Real lines.** A finding has its shape's own count and first line. That's a whole line of the
  capture, with that shape, at its exact offset and line number.
- **Findings.** A shape is rare if it's suspect, or has no more lines than the limit. The report has
  one finding for each rare shape that isn't approved, with the fewest lines first, and none for any
  other shape. The exit code after a whole report is 1 just when there's a finding.
- **The limit** is the one from `--rare`, or else one in 10,000 of the lines, rounded up.
- **Lists.** Every shape that's read from any of an option's lists counts, and no other does. If
  reading one fails, the exit code is 2. Which shapes a list's text has is only tested, and so is
  that each use of the option is kept.
- **Suspects.** A suspect list never changes whether a shape that isn't on it is a finding.
- **Faults.** Every finding is in exactly one fault, once, and no other shape is in any. A fault's
  count is the sum of its findings', and `stray bytes` comes last. `--faults` prints the same report
  up to the end of the events, and then each fault once, and has the same exit code.
- **Columns.** The rules above hold whatever `--reading` says. The events go by a number and a unit
  inside its columns, but it's only proved that a shape's number and unit are found there. That each
  line is then read at those places is only tested.
- **Slips.** The shape that a finding slipped from is in the capture, and is common or approved, so
  it has no finding itself. The slips, or the start of a line that never ended, turn it into the
  rare one exactly. Which shape is chosen, if any, is only tested.
- **A flagged line is never its own evidence.** Events are counted from just the common and approved
  lines, and a finding's line is near only those events. What each line reads, and how many of a
  finding's lines are near, are only tested.
- **Failed reads and empty captures.** If counting fails or finds no bytes, there's no report or
  list, and the exit code is 2. Otherwise the results are printed, and the code is 3 if that fails.
  That counting does fail when a file shrinks meanwhile is only tested.

## What's only tested
- **Readings.** Only tests check which class each byte is in, and where a shape has its sign, number
  and unit, since the claims use the program's own definitions of those. Tests also check whether
  each line reads zero, which unit it shows, that the table shows the reading that the events go by,
  that the columns are read as a whole line would be, and that a marked last place changes no event.
- **Explanations.** Tests check that the cheapest is chosen, the price of a line that never ended,
  and that blanks and tabs alone are never called such a line.
- **Verdicts.** Tests check that every line near an event is found, the counts and shares of lines
  near, and the verdicts, including which findings and faults say "can't tell".
- **Findings.** Tests check that those with equal counts come in the capture's order, and that a
  suspect shape's finding and fault are worded and judged as a rare one's are.
- **Faults.** Tests check which name a finding takes, the rest of the faults' order, and that each
  row shows its finding's own number, count, line and offset. They also check that a fault's bursts
  and verdicts are those that its lines would have in one shape.
- **Input and output.** Tests check how the options and the lists are read, and that the capture and
  line ending are those asked for. They check the list that `--shapes` prints, the report's wording
  and its tables, and that lost output is noticed.

The tests compare the counts and events with a separate plain pass, on generated captures. Scripts
check the built program's counts, offsets and faults against Python on three million lines and on
random bytes, and its crossings of zero on 50 million lines. They also compare the events of a
million marked readings under `--reading`, from a file and a pipe, with those of the plain readings.

`stet test --scripts` runs them all. A module's tests are beside it, those of the whole command are
in src/main.tests and src/scenes/, and the scripts are in test/.

## Limits
### Captures and lists
- A wrong value in a right shape isn't seen.
- A growing file is surveyed as it stood at the start, so a half-written last line is a finding.
- A pipe that's cut short looks like a whole capture.
- A file that's been partly read counts as a pipe, and its offsets count from where the program
  began reading.
- A listed shape needs its ending, or it's another shape.

### Readings
A line that's misread gets the right shape and finding, but may give the wrong events.

- A sign after the number, a separator of thousands, an exponent, quoted fields and the second part
  of a unit such as `g/cm3` aren't read.
- Without `--reading`, `12:00:01 - 1.000 g` reads below zero, a sign beyond a tab is lost, and
  `08 Jan 2027 12:00:01 OL` reads `08 Jan`. Some other formats are misread too, such as
  `12:00:01,1,000 g`.
- A capture in UTF-16 reads nothing.
- A whole number has no marked digit. `12[3] g` reads nothing, and `12/3 g` is passed over as a
  date.

### Events
- A line with no unit is taken to be in its neighbor's. So `1.000 g`, `5.00`, `5.00 ct` is a change
  of range as well as a switch of units.
- Coarser steps alone are no change of range. The number of decimal places has to change.

### Explanations and faults
- An explanation has one slip or two. Two slips that both touch more than two symbols may be run
  together if their total cost is over 4, or the line has over 1,000 bytes. That can leave a short
  line unexplained.
- A cut-off start and a small slip can be taken for each other, since shapes can't always tell them
  apart. Extra padding after a leading sign may be taken for a line that never ended.
- Behind a logger's time, a lost LF isn't called a line that never ended.
- There's no cap on explaining. Every rare shape is tried, however long that takes.
- A sign that changed places with another symbol hasn't "moved" for the order of faults. Only the
  slips `a plus sign moved` and `a minus sign moved` count.

### Verdicts
- The limit for "coincides" stays at 1 in 100, however many findings there are. Luck of exactly 1 in
  100 "could be chance".
- Lines more than two windows apart are separate evidence, so a short spell of cable noise
  "coincides" more often than once in 100. The verdict goes by bursts, but its share is of lines.
- A long run of suspect lines is all near any event that lies across it, which weakens other
  findings' verdicts.
- For "can't tell", only the first line is looked at, and only for a dip below zero. A finding may
  still say `no` though its later lines dip, or its lines hide a rise above zero or another event.

## Speed
These are for the full report on a made-up soak test of 50 million lines, on four cores with
AVX-512, with the file in the page cache. `python3 test/soak.py 50000000` makes one, and takes the
options in the table.

| Capture | From a file | From `cat`, by a pipe | Memory |
|-|-|-|-|
| Lines of 18 bytes | 0.03 s | 0.2 s | 13 MB |
| A bad cable, with 27,000 findings: `--garbled 500` | 0.06 s | 0.3 s | 28 MB |
| Lines of 42 bytes: `--dated` | 0.06 s | 0.5 s | 13 MB |
| Both, with 42,000 findings | 0.09 s | 0.6 s | 32 MB |

A file is counted on all cores and a pipe on one, so name the file or use `< FILE` if you can. Lines
of over 64 bytes, and captures that change shape at nearly every line, take 10 to 30 times as long
for each line. Memory grows with the changes of shape, and by two bits for a line that flickers.

`--faults` takes about 15% longer on the bad cable, and 4 MB more. If every shape is rare, it takes
twice as long.

Suspecting the soak test's misplaced signs takes about 10% longer. Suspecting its commonest shape,
a third of its lines, takes five times as long.

Each rare shape is compared with every common or approved one. `--rare 1` on the bad cable takes
under a second, but 25,000 random shapes of each sort take over a minute.
