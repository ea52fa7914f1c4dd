# Reviews

Since these reviews, gaps 1, 7, 9 and 10 have been mended. The owner has confirmed the rule behind
gap 2, and left the others as they are.

## 2027-01-07, at f8d8c09
I found no bug.

### What I tried
All of it was on a release of the C library, through the replay or a C caller of my own.

- 2.2 million guidance and record lines, against a separate model in exact arithmetic that keeps
  every fix. The walks mixed zone edges, the largest and smallest numbers, ties in the mean, refused
  fixes, fixes with no heading, steady approaches, measurements, and changes of tolerance, with
  `fixes_needed` on both sides of 32. The only differences were late arrivals, as in gap 1.
- A measurement of a million fixes across the largest zone, with a change of tolerance after each.
- Odd lines (signs, leading zeros, overflow, tabs, stray CRs, a zero byte, a byte order mark, no
  ending), an empty walk, a folder as input, and a full disk as output.
- Four threads at once with a corner each, a 16 KB stack, a signal handler, a struct that's moved
  between calls, each rounding mode, and `-ffast-math`. The answers never changed, and the allocator
  was never called.

### Known gaps, for the owner to decide
README.md or NOTES.md names each of these, and I saw each happen. The walks begin with
`zone 0 0 100000 100000`.

1. **With more than 32 fixes needed, a narrower tolerance can undo an arrival,** even when every fix
   that was counting is within it (NOTES.md, question 2). Give `corner 50000 50000 3000 60`,
   `fix 52000 50000 - 10` and `tolerance 150`, and then 60 fixes from `fix 50060 50000 - 10` down to
   `fix 50001 50000 - 10`. The last shows ARRIVED, and all 60 are within 70 mm. After
   `tolerance 120`, the next 27 fixes on the corner show `settling`. Going straight back to
   `tolerance 150` doesn't help, so here undoing a narrower tolerance doesn't restore the run. No
   arrival was ever early.
2. **The run doesn't always carry on, as the ticket asks** (NOTES.md, question 1). Give
   `corner 50000 50000 3000 2`, `fix 52000 50000 - 10`, `tolerance 30` and `fix 50000 50000 - 10`.
   The last shows `settling`, where the ticket's words give ARRIVED. SPEC.md's "several fixes in a
   row" supports what it does.
3. **A frozen receiver, or one that says 0 for an unknown precision, is believed.** After
   `corner 50000 50000 30 2` and `measure 2 20`, giving `fix 50000 50000 - 0` twice shows ARRIVED,
   and the record is a PASS. Fixes have no time, so an outage between the two would go unseen too.
4. **Loading the corner again discards a finished result,** without warning. That's what the
   controller is told to do after an outage. After the PASS above, the same `corner` line and
   `record` show `stake: none`.
5. **After a refused corner, the old one still reports arrival.** A controller that ignores the
   refusal gets `arrived` on the previous corner. The replay stops instead.
6. **A damaged struct isn't noticed.** With one bit of a loaded corner's 30 mm tolerance flipped
   from C, two fixes 2 m off gave `arrived`.

## 2027-01-07, a second review, at 425d8e4
I found no bug.

### What I tried
I looked where the first review didn't, again through releases of the C library.

- Every sequence of 7 calls from 11 choices (fixes, tolerances, refusals and `measure`), with 2, 3
  and 4 fixes needed. All 58 million agreed with a plain model, in arrival and in the record.
- 580,000 offsets built from known answers, in every quadrant and all over the largest zone: whole
  and nearly whole distances exactly at the tolerance, about-turns, and the grid points closest to
  each edge between two bearings. A bearing only went to the other tenth within about 10^-14 degrees
  of an edge, which README.md allows.
- NOTES.md's limits on a late arrival (gap 1), over 18 million fixes. They held, and its 34 is
  exact. In simulated noisy approaches that needed 40 to 120 fixes, narrowing 3000 mm to 30 or 100
  was never late. Narrowing it to 500 was late in up to 29% of walks, at 10 mm a fix.
- The release's second copy of the per-fix code, for older processors, which a newer one never runs.
  I forced it for all of the above but the noisy approaches, and for the long-walk test. It passed.
- All 17 committed versions of the replay and the long-walk test, against today's library. Each
  compiles unchanged, and the replays still show the sample walk. The long-walk tests pass.
- C99 to C23, C++, `-O0` to `-O3 -flto`, static, shared and freestanding builds, the sanitizers,
  valgrind, a struct beside unmapped pages, trapping float exceptions, and a struct that's saved and
  then restored in a new process. As a plug-in, its first calls on a new thread allocated nothing.
- README.md's commands in a fresh clone, and its example with no heading, which no test compiles.
- A walk given twice, one that starts again after a cut at each byte, the replay piped into itself,
  a 200 MB line, and closed input and output. A fix takes 0.3 to 0.45 µs, whether it's on the
  corner, across the zone, in an endless run or being measured.

### More known gaps, for the owner to decide
README.md or NOTES.md names the rule behind each of these, and I saw each happen. The walks begin
with `zone 0 0 100000 100000`.

7. **A wider tolerance brings back a fix that a narrower one had left out.** Give
   `corner 50000 50000 3000 3`, `fix 52000 50000 - 10`, `tolerance 30`, `fix 50000 50000 - 10`,
   `tolerance 3000` and `fix 50000 50000 - 10`. The last shows ARRIVED, by counting the fix that's
   2 m off. The ticket says that a wider tolerance doesn't bring back a fix "that didn't count
   toward arrival". NOTES.md reads that as "when it came", and doesn't ask you about it. All three
   fixes are within the tolerance in force.
8. **An old PASS can be taken for a new one.** After `corner 50000 50000 30 2`, `measure 2 20` and
   two fixes on the corner, have a controller ignore a refused `measure` with a count of 1, and send
   two fixes 200 mm off. The record is still a PASS, with a miss of 0. Likewise, one that ignores a
   refused tolerance of -30 goes on arriving by the old one. The replay stops at both.
9. **A record doesn't say which tolerance judged it.** Give `corner 50000 50000 30 2`,
   `measure 2 20`, `fix 50200 50000 - 10` twice, `record`, `tolerance 300` and `record`. The two
   lines differ only in FAIL and PASS, and nothing is shown between them. The tickets ask for just
   that, but a saved PASS can't show that the tolerance was mistyped, or widened afterward.
10. **A narrower tolerance can doom a measurement that's under way, with no sign until it ends.**
    Give `corner 50000 50000 300 2`, `measure 3 20`, `fix 50000 50000 - 35`, `tolerance 30`, and
    `fix 50000 50000 - 10` twice. The progress looks as usual, and the result is a FAIL with a miss
    of 0, for the first fix's precision. The ticket's case 5 asks for it.
11. **A cut log can still mislead, and exit with 0.** Take gap 9's walk with its two tolerances
    swapped, and cut it after the first `record`. It ends on a PASS, where the whole log ends on a
    FAIL. And the check for a line's ending is lost if a controller restarts and adds to the same
    log. With `corner 50000 50000 30 2` and `fix 50000 50000 0 12`, cut `fix 50000 50000 0 45` after
    its 4, and go on with a blank line. That shows ARRIVED. The replay can't tell in either case.
