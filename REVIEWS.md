# Reviews
Nothing here is still open. Both bugs are fixed, and so are the dropped lists, the lists with CR alone
and the `no` for a hidden dip. The owner settled the other points as built.

## 2027-01-08, at 49b3fef
No bug was found.

### What was tried
- About 600 generated captures against a separate model in Python, from a file and a pipe. They mixed
  five styles of sign, marked places, missing units, three line endings, lines around 64 bytes, both
  lists, and windows from 0 to 5,000. The findings, offsets, events, bursts and verdicts all agreed,
  and so did the faults' evidence.
- 6,310 rare shapes against a search of every cut. The printed slips always rebuilt the rare shape,
  and were the cheapest whenever that cost up to 4.
- 1,800 captures with suspect lines put at random, alone and in runs. Of 5,400 verdicts, 7 said
  "coincides". Luck of exactly 1 in 100 "could be chance", with one burst or two.
- 50 million lines with none, 1, 12 or all 27,544 of their shapes suspect: under 2 s each, and the
  same faults from a pipe. 100 MB of NULs and a line of 200 MB each took under 5 s.
- A file that was cut short, replaced or added to during a run, a link, named and stalled pipes,
  closed streams, the program's output as its input and as its lists, and each option's extremes.

### For the owner to decide
Each of these was seen and could hurt a user, but follows a written rule or a common custom. The worst
is first. Capture A is `("+  1.00 g\n" * 100 + "  -1.00 g\n" * 10) * 20 + "+  1.00 g\n"`, in which
every minus sign is misplaced, and its suspect list is `__-9.99_aN`.

1. **A suspect shape can hide the event that causes it.** A gives `crossing zero  no`, with 0
   crossings, though each of its 20 bursts begins and ends at one. Suspect lines aren't read, and
   here they're all the negative ones. Should the report say that it can't tell?
2. **A suspect can be dropped without a word, so that the firmware passes.** A gives `0 findings.` in
   each of these cases. Should any be an error or a warning?
   - The shape is approved too, as it is if that list came straight from `--shapes`.
   - There are two lists, as in `--suspect list --suspect other`. Only the last is read.
   - The list's lines end with CR alone, as in `# wrong shapes\r__-9.99_aN\r`. It's all one comment.
   - The shape was copied without its ending, as `__-9.99_a`.
3. **"Coincides" can stand beside figures that say the opposite.** The verdict goes by bursts, but the
   share that it's set against is of lines. With a sign misplaced at random in one line of five of the
   soak test, the minus signs got `coincides: 14,581 of 41,591 near, in 11,729 of 18,187 bursts,
   against 45% of all lines`, though that's 35% of their lines. At one in 500, they "could be chance".
4. **A long run of suspect lines weakens other findings' verdicts.** The whole run counts as near an
   event that lies across it. In README.md's example, suspecting `AA,+___99.999_a_RN` takes the lines
   near a crossing from 0.46% to 6.9%, with the same 386 crossings. Finding 2 then "could be chance".
5. **A stream that's cut short is reported as if it were whole,** which rule 7 in NOTES.md doesn't
   allow for. `zcat cut.gz | shape-survey` gives an ordinary report, and no program could tell. A file
   that's been partly read counts as a stream too, as in `(read header; shape-survey) < capture`. Its
   offsets start after the header, and cutting it short during the run gives no error.
6. **Some formats that README.md doesn't list are misread.** The table shows each wrong guess, but the
   events are wrong. `12:00:01,1,000 g` reads `000 g`, and `-\t1.234\tg` loses its sign. `12:00:01,0 g`
   and `01-001.234 g` read nothing, though `12:00:01,-5 g` and `01+001.234 g` are read.

## 2027-01-08, at 5e133a5
A second review, of what the first didn't try. It found two bugs, both in which shape a finding is
said to have slipped from. The captures are Python expressions, and need no options.

### Bugs
1. **A whole line with a small slip is blamed on a line that never ended.** That sends the owner to
   the cable when the fault is in the firmware. By NOTES.md the cheapest explanation is chosen, at 1
   for a slip and 1 for each symbol, and README.md excuses only padding after a leading sign.
   - Input: `"+  1.000 ct\n" * 50 + "+  1.000 CT\n" + "+  1.000 ct\n" * 50 + "OL\n" * 2`, which has
     one unit in capitals, and two overloads far from it.
   - Right: it slipped from `+__9.999_aaN`, where `` `aa` became `AA` at column 10 ``, which costs 3.
     The program says just that if the two overloads are taken out.
   - Got: `slipped from AAN (2 lines)` and `it follows 9 bytes of a line that never ended`, which
     adds nine symbols. `--faults` files it under `a line never ended`.
   - So too with no padding: `"1.000 g\n" * 50 + "123.000 g\n" + "1.000 g\n" * 50 + "12.000 g\n" * 500`.
     One digit is extra to `99.999_aN`, which costs 2. The program adds two to `9.999_aN`, and says
     `it follows 2 bytes of a line that never ended`.
2. **A very short line with two slips can miss its cheapest explanation.** This is minor. Of 61,289
   findings, 7 slipped from the wrong shape or from none, and each had at most 6 bytes.
   - Input: `"12\r\n" * 50 + "-12\n" + "12\r\n" * 50 + "-1.25\r\n" * 5`.
   - Right: it slipped from `99RN`, with a minus sign extra and a CR missing. That costs 4, and leaves
     two of its three symbols unchanged, which is more than half.
   - Got: `slipped from -9.99RN`, with `.9` and a CR missing, which costs 5. Without the last five
     lines, it's `no common or approved shape`.

### What was tried
- 400 damaged captures in seven formats, against a search of every common shape with its ties. That
  search priced a joined line as the program does, so bug 1 was found by hand. The names, members and
  order of their 31,391 faults were right, and a build with `--no-avx512` printed the same bytes.
- One to four cores, pipes that don't block, a stop and a resume, signals, a socket that's reset, a
  terminal that hangs up, and output that's one byte too large for its file. None gave a partial
  report without an error. Odd file names and odd numbers in options were handled or refused.
- 4.3 billion lines by a pipe, and a file of 4.5 GB. The counts and a late finding's offset were exact.
- 30 to 100 million lines with checksums, blank lines between readings, gross, tare and net lines, or
  200 MB of noise in front. The slowest took 19 s. 850 MB of CR lines without `--cr` took 12 s and
  3.3 GB, and printed 1.75 GB.

### For the owner to decide
Each was seen, and follows a written rule or shows in the table. The worst is first.

1. **A spell of cable noise "coincides" far more often than README.md's once in 100.** Ten lines were
   garbled at random within 300, at a random place in 200,000 clean lines of the soak test. In 19 of
   200 such captures, `stray bytes` coincided with crossing zero. Spread over the whole capture, they
   did in 1 of 200. Lines more than two windows apart count as separate evidence, though the balance
   rests at zero for hundreds.
2. **A sign that's misplaced on every brief dip below zero gives `crossing zero  no`.** This is the
   first review's point 1, but it needs no `--suspect`:
   `("+  0.00 g\n" * 9999 + "  -0.01 g\n") * 20 + "+  0.00 g\n"`.
3. **Behind a logger's time, a lost LF isn't called a line that never ended,** since the logger stamps
   the joined lines only once. `"12:00:01 +1.000 g\r\n" * 50 + "12:00:01 +1.000 g\r+1.000 g\r\n"` gives
   the fault `` `+9.999_aR` is extra ``, whose name depends on the width and the unit.
4. **More formats are misread.** `12:00:01 - 1.000 g` reads `-1.000 g`, so going on to
   `12:00:01 - -1.000 g` crosses nothing. `08 Jan 2027 12:00:01 OL` reads `08 Jan`, though dates are
   meant to be passed over, so a run of overloads is two switches of units. UTF-16 reads nothing.
