# Reviews

## 2027-01-07, at f8d8c09
I found no bug.

### What I tried
All of it was on a release of the C library, through the replay or a C caller of my own.

- 2.2 million guidance and record lines, against a separate model in exact arithmetic that keeps
  every fix. The walks mixed zone edges, the largest and smallest numbers, ties in the mean, refused
  fixes, fixes with no heading, steady approaches, measurements, and changes of tolerance, with
  `fixes_needed` on both sides of 32. The only differences were late arrivals, as in gap 1.
- A measurement of a million fixes across the largest zone, with a change of tolerance after each.
- Odd lines (signs, leading zeros, overflow, tabs, stray CRs, a zero byte, a byte order mark, no
  ending), an empty walk, a folder as input, and a full disk as output.
- Four threads at once with a corner each, a 16 KB stack, a signal handler, a struct that's moved
  between calls, each rounding mode, and `-ffast-math`. The answers never changed, and the allocator
  was never called.

### Known gaps, for the owner to decide
README.md or NOTES.md names each of these, and I saw each happen. The walks begin with
`zone 0 0 100000 100000`.

1. **With more than 32 fixes needed, a narrower tolerance can undo an arrival,** even when every fix
   that was counting is within it (NOTES.md, question 2). Give `corner 50000 50000 3000 60`,
   `fix 52000 50000 - 10` and `tolerance 150`, and then 60 fixes from `fix 50060 50000 - 10` down to
   `fix 50001 50000 - 10`. The last shows ARRIVED, and all 60 are within 70 mm. After
   `tolerance 120`, the next 27 fixes on the corner show `settling`. Going straight back to
   `tolerance 150` doesn't help, so here undoing a narrower tolerance doesn't restore the run. No
   arrival was ever early.
2. **The run doesn't always carry on, as the ticket asks** (NOTES.md, question 1). Give
   `corner 50000 50000 3000 2`, `fix 52000 50000 - 10`, `tolerance 30` and `fix 50000 50000 - 10`.
   The last shows `settling`, where the ticket's words give ARRIVED. SPEC.md's "several fixes in a
   row" supports what it does.
3. **A frozen receiver, or one that says 0 for an unknown precision, is believed.** After
   `corner 50000 50000 30 2` and `measure 2 20`, giving `fix 50000 50000 - 0` twice shows ARRIVED,
   and the record is a PASS. Fixes have no time, so an outage between the two would go unseen too.
4. **Loading the corner again discards a finished result,** without warning. That's what the
   controller is told to do after an outage. After the PASS above, the same `corner` line and
   `record` show `stake: none`.
5. **After a refused corner, the old one still reports arrival.** A controller that ignores the
   refusal gets `arrived` on the previous corner. The replay stops instead.
6. **A damaged struct isn't noticed.** With one bit of a loaded corner's 30 mm tolerance flipped
   from C, two fixes 2 m off gave `arrived`.
