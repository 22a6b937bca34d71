# Reviews

## 2027-01-08, at 49b3fef
No bug was found.

### What was tried
- About 600 generated captures against a separate model in Python, from a file and a pipe. They mixed
  five styles of sign, marked places, missing units, three line endings, lines around 64 bytes, both
  lists, and windows from 0 to 5,000. The findings, offsets, events, bursts and verdicts all agreed,
  and so did the faults' evidence.
- 6,310 rare shapes against a search of every cut. The printed slips always rebuilt the rare shape,
  and were the cheapest whenever that cost up to 4.
- 1,800 captures with suspect lines put at random, alone and in runs. Of 5,400 verdicts, 7 said
  "coincides". Luck of exactly 1 in 100 "could be chance", with one burst or two.
- 50 million lines with none, 1, 12 or all 27,544 of their shapes suspect: under 2 s each, and the
  same faults from a pipe. 100 MB of NULs and a line of 200 MB each took under 5 s.
- A file that was cut short, replaced or added to during a run, a link, named and stalled pipes,
  closed streams, the program's output as its input and as its lists, and each option's extremes.

### For the owner to decide
Each of these was seen and could hurt a user, but follows a written rule or a common custom. The worst
is first. Capture A is `("+  1.00 g\n" * 100 + "  -1.00 g\n" * 10) * 20 + "+  1.00 g\n"`, in which
every minus sign is misplaced, and its suspect list is `__-9.99_aN`.

1. **A suspect shape can hide the event that causes it.** A gives `crossing zero  no`, with 0
   crossings, though each of its 20 bursts begins and ends at one. Suspect lines aren't read, and
   here they're all the negative ones. Should the report say that it can't tell?
2. **A suspect can be dropped without a word, so that the firmware passes.** A gives `0 findings.` in
   each of these cases. Should any be an error or a warning?
   - The shape is approved too, as it is if that list came straight from `--shapes`.
   - There are two lists, as in `--suspect list --suspect other`. Only the last is read.
   - The list's lines end with CR alone, as in `# wrong shapes\r__-9.99_aN\r`. It's all one comment.
   - The shape was copied without its ending, as `__-9.99_a`.
3. **"Coincides" can stand beside figures that say the opposite.** The verdict goes by bursts, but the
   share that it's set against is of lines. With a sign misplaced at random in one line of five of the
   soak test, the minus signs got `coincides: 14,581 of 41,591 near, in 11,729 of 18,187 bursts,
   against 45% of all lines`, though that's 35% of their lines. At one in 500, they "could be chance".
4. **A long run of suspect lines weakens other findings' verdicts.** The whole run counts as near an
   event that lies across it. In README.md's example, suspecting `AA,+___99.999_a_RN` takes the lines
   near a crossing from 0.46% to 6.9%, with the same 386 crossings. Finding 2 then "could be chance".
5. **A stream that's cut short is reported as if it were whole,** which rule 7 in NOTES.md doesn't
   allow for. `zcat cut.gz | shape-survey` gives an ordinary report, and no program could tell. A file
   that's been partly read counts as a stream too, as in `(read header; shape-survey) < capture`. Its
   offsets start after the header, and cutting it short during the run gives no error.
6. **Some formats that README.md doesn't list are misread.** The table shows each wrong guess, but the
   events are wrong. `12:00:01,1,000 g` reads `000 g`, and `-\t1.234\tg` loses its sign. `12:00:01,0 g`
   and `01-001.234 g` read nothing, though `12:00:01,-5 g` and `01+001.234 g` are read.
