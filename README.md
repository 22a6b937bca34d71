# shape-survey

Reduces millions of lines from a laboratory balance to shapes, by replacing each byte with its
class. It explains each rare shape as a slip from a common one, and shows whether it coincides with
crossing zero, changing range or switching units.

## Run it

    stet build -o tmp/shape-survey
    python3 test/balance.py 500000 > tmp/capture    # a made-up balance with a faulty firmware
    tmp/shape-survey tmp/capture

The report lists the common shapes and the events, and then has a finding for each rare shape:

    Finding 2: 1 line
      first line       "US,   +27.005 g \r\n"
      found at         offset 2767474, line 153749
      shape            AA,___+99.999_a_RN
      slipped from     AA,+___99.999_a_RN  (71,045 lines)
      slip             a plus sign moved from column 4 to 7
      crossing zero    coincides: 1 of 1 near, against 0.46% of all lines
      changing range   no
      switching units  no

The cheapest explanation wins. A slip costs 1, and 1 more for each symbol that's added, lost or
replaced. A line that never ended costs 2 if it has all of a common or approved shape up to its
ending, as when only an LF was lost. A shorter start costs 1, and 1 more for each byte, up to 5.

Luck alone says "coincides" up to once in 100, so among thousands of findings, some will. A shape's
lines that come close together are one burst, and count only once toward that.

Faulty lines don't count toward events, so a dip below zero isn't seen if all its lines are faulty.
In place of `no`, crossing zero then says `can't tell: its first line reads below zero`. That's when
the finding's first line is below zero, read as the table would read it, and the last reading before
it on a common or approved line is zero or above, or there's none. `-0.00` is zero. A fault goes by
its own verdict and its earliest line.

One slip can be spread over many findings, by unit and width. `--faults` gathers the findings that
have the same name, and judges their lines together, as if they all had one shape:

    Fault 1: a minus sign moved (3 lines in 2 shapes)
      bursts at line   11, 32, 53
      crossing zero    coincides: 3 of 3 near, against 14% of all lines
      changing range   no
      switching units  no
      finding 2        2 lines  offset 100, line 11  "  -5.00 g\n"
      finding 1        1 line  offset 561, line 53  "  -5.00 ct\n"

A finding takes the first name that fits:

1. `a line never ended`, if it follows such a line.
2. `stray bytes`, if it has more control and non-ASCII bytes than the shape that it slipped from, or
   has any and is unexplained.
3. `unexplained`.
4. Its slips, without their columns.

Faults that coincide with an event, or in which a sign moved, come first, and `stray bytes` is always
last. A finding keeps its number, and its row says what it coincides with on its own.

The events come from each line's reading, and the table of common and approved shapes shows what was
taken for that, or says `reads nothing`. Check it first. Here it's the temperature:

    lines  status  shape               first line
        2  common  -_9.999_a__99.9_AN  "- 1.000 g  21.5 C\n"  reads 21.5 C

With `--reading 1-10`, that line `reads -1.000 g`. The sign, number and unit are looked for in just
those columns, as if they were the whole line. Columns count bytes from 1 and include both ends, and
a shorter line gives those that it has. A fault outside them is still found.

A balance for use in trade marks its last place. `1.23[4] g` and `1.23/4 g` both read as `1.234 g`
does, and the table shows them as they're printed.

Offsets count bytes from 0. To stop a shape from being flagged, put it on an approved list. Start
from a list of all the shapes, and delete the wrong ones. A `#` begins a comment. A CR, an LF or a
CR LF ends a line and its comment, with or without `--cr`.

    tmp/shape-survey --shapes tmp/capture > tmp/approved
    tmp/shape-survey --approved tmp/approved tmp/capture

A wrong shape may be too common to be rare. Put it on a suspect list, which has the same form, and it
counts as rare however many lines it has. So it gets a finding, no other is said to have slipped from
it, and its lines aren't read for events. A listed shape that the capture doesn't have isn't
mentioned. A shape that's on both lists stays approved, so take it off that list to have it flagged.

    echo 'AA,___+99.999_a_RN' > tmp/suspect
    tmp/shape-survey --suspect tmp/suspect tmp/capture

`--approved` and `--suspect` may each be given several times. All of an option's lists count, in any
order, as if they were one, and a bad one among them is an error.

| Option | Meaning |
|-|-|
| `--approved FILE` | Shapes that are never flagged, one on each line |
| `--suspect FILE` | Shapes that are flagged however common, unless they're approved |
| `--rare LINES` | A shape with at most this many lines is rare. The default is 1 in 10,000. |
| `--window LINES` | How many lines on each side of an event are near it. The default is 3. |
| `--reading FROM-TO` | The columns that have the reading. The default is the whole line. |
| `--faults` | Gather the findings into faults. It can't be used with `--shapes`. |
| `--shapes` | Only list the shapes and their counts |
| `--cr` | Lines end with CR alone, and not with LF or CR LF |

With no file, it reads standard input. It exits with 0 if there are no findings, 1 if there are, 2
for a bad argument, a file that can't be read or a capture of no bytes, and 3 if the report couldn't
be written. If its reader goes away, as `head` does, it exits with 141.

In a shape, `9` is a digit, `A` a capital, `a` a small letter, `_` a blank, `T` a tab, `R` a CR, `N`
an LF, `C` another control byte and `X` a byte that isn't ASCII. `U` is an underscore, `H` is a `#`,
and all other punctuation stands for itself. A wrong value in a right shape isn't seen.

## Limits
- A sign after the number, a separator of thousands, an exponent, quoted fields and the second part
  of a unit such as `g/cm3` aren't read. Such lines get the right shapes and findings, but may give
  the wrong events. Some other formats are misread too, such as `12:00:01,1,000 g`.
- A whole number has no marked digit. `12[3] g` reads nothing, and `12/3 g` is passed over as a date.
- A cut-off start and a small slip can still be taken for each other, since shapes can't always tell
  them apart. Extra padding after a leading sign may be taken for a line that never ended.
- A line with no unit is taken to be in its neighbor's. So `1.000 g`, `5.00`, `5.00 ct` is a change
  of range as well as a switch of units.
- For "can't tell", only the first line is looked at, and only for a dip below zero. A finding may
  still say `no` though its later lines dip, or its lines hide a rise above zero or another event.
- Coarser steps alone are no change of range. The number of decimal places has to change.
- A growing file is surveyed as it stood at the start, so a half-written last line is a finding.
- The limit for "coincides" stays at 1 in 100, however many findings there are. Luck of exactly 1 in
  100 "could be chance".
- A sign that changed places with another symbol hasn't "moved" for the order of faults. Only the
  slips `a plus sign moved` and `a minus sign moved` count.
- An explanation has one slip or two. Two that cost over 4 together may be run together if both touch
  more than two symbols, which can leave a short line unexplained.
- Behind a logger's time, a lost LF isn't called a line that never ended.
- Lines more than two windows apart are separate evidence, so a short spell of cable noise
  "coincides" more often than once in 100. The verdict goes by bursts, but its share is of lines.
- A long run of suspect lines is all near any event that lies across it, which weakens other
  findings' verdicts.
- A listed shape needs its ending, or it's another shape.
- A pipe that's cut short looks like a whole capture. A file that's been partly read counts as a pipe.
- There's no cap on explaining. Every rare shape is tried, however long that takes.

## Speed
These are for the full report on a made-up soak test of 50 million lines, on four cores with
AVX-512, with the file in the page cache. `python3 test/soak.py 50000000` makes one, and takes the
options in the table.

| Capture | From a file | From `cat`, by a pipe | Memory |
|-|-|-|-|
| Lines of 18 bytes | 0.03 s | 0.2 s | 13 MB |
| A bad cable, with 27,000 findings: `--garbled 500` | 0.06 s | 0.3 s | 28 MB |
| Lines of 42 bytes: `--dated` | 0.06 s | 0.5 s | 13 MB |
| Both, with 42,000 findings | 0.09 s | 0.6 s | 32 MB |

A file is counted on all cores and a pipe on one, so name the file or use `< FILE` if you can. Lines
of over 64 bytes, and captures that change shape at nearly every line, take 10 to 30 times as long
for each line. Memory grows with the changes of shape, and by two bits for a line that flickers.

`--faults` takes about 15% longer on the bad cable, and 4 MB more. If every shape is rare, it takes
twice as long.

Suspecting the soak test's misplaced signs takes about 10% longer. Suspecting its commonest shape,
a third of its lines, takes five times as long.

Each rare shape is compared with every common or approved one. `--rare 1` on the bad cable takes
under a second, but 25,000 random shapes of each sort take over a minute.

## What's proved
The proofs are about runs that finish, and don't rule out a panic. They cover what a finding or a fault
holds, but not the words and figures that are printed for it. They compare the program with the plain
passes in src/plain_pass.stet and src/plain_events.stet.

- **Counts.** Each line of a file is counted once, under its own shape, whether the file is named or
  given by `< FILE`. That covers the vector lookups. It assumes that the file doesn't change while
  it's read, and that Stet's library hands back each core's part of it in order.
- **Pipes.** A pipe on standard input is read until it closes, and as many bytes are counted as it
  gave. That they're the very same bytes is only tested.
- **Real lines.** A finding has its shape's own count and first line. That's a whole line of the
  capture, with that shape, at its exact offset and line number.
- **Findings.** A shape is rare if it's suspect, or has no more lines than the limit. The report has
  one finding for each rare shape that isn't approved, with the fewest lines first, and none for any
  other shape. The exit code after a whole report is 1 just when there's a finding.
- **The limit** is the one from `--rare`, or else one in 10,000 of the lines, rounded up.
- **Lists.** Every shape that's read from any of an option's lists counts, and no other does. If
  reading one fails, the exit code is 2. Which shapes a list's text has is only tested, and so is
  that each use of the option is kept.
- **Suspects.** A suspect list never changes whether a shape that isn't on it is a finding.
- **Faults.** Every finding is in exactly one fault, once, and no other shape is in any. A fault's
  count is the sum of its findings', and `stray bytes` comes last. `--faults` prints the same report
  up to the end of the events, and then each fault once, and has the same exit code.
- **Columns.** The rules above hold whatever `--reading` says. The events go by a number and a unit
  inside its columns, but it's only proved that a shape's number and unit are found there. That each
  line is then read at those places is only tested.
- **Slips.** The shape that a finding slipped from is in the capture, and is common or approved, so
  it has no finding itself. The slips turn it into the rare one exactly. Which shape is chosen, if
  any, is only tested.
- **A faulty line is never its own evidence,** if its shape has a finding. Events are counted from
  just the common and approved lines, and a finding's line is near only those events. What each line
  reads, and how many of a finding's lines are near, are only tested.
- **Failed reads and empty captures.** If counting fails or finds no bytes, there's no report or
  list, and the exit code is 2. Otherwise the results are printed, and the code is 3 if that fails.
  That counting does fail when a file shrinks meanwhile is only tested.

## What's only tested
- Which class each byte is in, and where a shape has its sign, number and unit. The claims use the
  program's own definitions of those.
- Whether each line reads zero, and which unit it shows.
- That the table shows the reading that the events go by, that the columns are read as a whole line
  would be, and that a marked last place changes no event.
- That blanks and tabs alone are never called a line that didn't end.
- That every line near an event is marked, the counts and shares of lines near, and the verdicts.
- That the cheapest explanation is chosen, and the price of a line that never ended.
- Which findings and faults say "can't tell".
- That findings with equal counts come in the capture's order.
- Which name a finding takes, the rest of the faults' order, and that each row shows its finding's
  own number, count, line and offset.
- That a fault's bursts and verdicts are those that its lines would have in one shape.
- That a suspect shape's finding and fault are worded and judged as a rare one's are.
- Reading the options and the lists, and that the capture and line ending are those asked for.
- The list that `--shapes` prints, the report's wording and its tables, and that lost output is
  noticed.

The tests compare the counts and events with a separate plain pass, on generated captures. Scripts
check the built program's counts, offsets and faults against Python on three million lines and on
random bytes, and its crossings of zero on 50 million lines. They also compare the events of a million
marked readings under `--reading`, from a file and a pipe, with those of the plain readings.
